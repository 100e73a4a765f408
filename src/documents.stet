// A JSON Schema document as data, with its keywords as they're written, and what it means.

import ./refusals { Place }
import ./steps { Step, divides }
import ./values { Literal, Value }

// All the references to one definition share it.
pub type Subschema = boolean(Bool) | object(Frozen<Keywords>)

// A keyword that's absent has the value that asks for nothing.
pub data Keywords {
  types: List<Type>? = none,
  enum: List<Literal>? = none,
  constant: Literal? = none,
  numbers: NumberKeywords = NumberKeywords {},
  characters: Counts = Counts {},  // `minLength` and `maxLength`
  items: Subschema = :boolean(true),
  item_counts: Counts = Counts {},
  properties: Map<Text, Subschema> = Map(),
  required: Set<Text> = Set(),
  additional_properties: Subschema = :boolean(true),
  any_of: List<Subschema>? = none,
  one_of: Frozen<OneOf>? = none,
  all_of: List<Subschema> = [],  // What a `$ref` leads to is one of these.
}

pub data OneOf { alternatives: List<Subschema>, place: Place }

// Each case has the name that `type` gives it.
pub type Type = null | boolean | integer | string | array | object

pub data NumberKeywords {
  minimum: Int? = none,
  maximum: Int? = none,
  exclusive_minimum: Int? = none,
  exclusive_maximum: Int? = none,
  multiple_of: Step = 1,
}

// A document's lengths can be larger than a Size.
pub type Count = Int where it >= 0
pub data Counts { min: Count = 0, max: Count? = none }

// How many alternatives of each `oneOf` a value has to match. The standard says exactly one.
pub type Matches = exactly_one | at_least_one

// What draft 2020-12 says of a value, one keyword at a time. A keyword about one type lets the
// other types by.
pub spec fn validates(subschema: Subschema, value: Value, matches: Matches) -> Bool {
  match subschema {
    :boolean(flag) => flag
    :object(keywords) => keywords_validate(keywords, value, matches)
  }
}

pub spec fn keywords_validate(keywords: Keywords, value: Value, matches: Matches) -> Bool {
  (if keywords.types is some(types) { types.has(type_of(value)) })
    and (if keywords.enum is some(literals) {
      value.literal() is some(literal) and literals.has(literal)
    })
    and (if keywords.constant is some(literal) { value.literal() == literal })
    and typed_keywords_validate(keywords, value, matches)
    and (every part in keywords.all_of { validates(part, value, matches) })
    and (if keywords.any_of is some(parts) {
      any part in parts { validates(part, value, matches) }
    })
    and if keywords.one_of is some(choice) {
      alternatives_validate(choice.alternatives, value, matches)
    }
}

pub spec fn alternatives_validate(parts: [Subschema], value: Value, matches: Matches) -> Bool {
  (any part in parts { validates(part, value, matches) })
    and if matches is :exactly_one {
      every later in 0..parts.size {
        every earlier in 0..later {
          not (validates(parts[earlier], value, matches)
            and validates(parts[later], value, matches))
        }
      }
    }
}

pub spec fn is_stricter(subschema: Subschema, value: Value) -> Bool {
  if validates(subschema, value, :exactly_one) { validates(subschema, value, :at_least_one) }
}

pub proof fn exactly_one_is_stricter(subschema: Subschema, value: Value) {
  claim is_stricter(subschema, value)

  :object(keywords) = subschema else return
  prove every part in keywords.all_of { is_stricter(part, value) } by {
    exactly_one_is_stricter(part, value)
  }

  if keywords.any_of is some(parts) {
    prove every part in parts { is_stricter(part, value) } by {
      exactly_one_is_stricter(part, value)
    }
  }

  if keywords.one_of is some(choice) {
    prove every part in choice.alternatives { is_stricter(part, value) } by {
      exactly_one_is_stricter(part, value)
    }
  }

  prove every inner: Value { is_stricter(keywords.items, inner) } by {
    exactly_one_is_stricter(keywords.items, inner)
  }

  prove every inner: Value { is_stricter(keywords.additional_properties, inner) } by {
    exactly_one_is_stricter(keywords.additional_properties, inner)
  }

  prove every _, property in keywords.properties {
    every inner: Value { is_stricter(property, inner) }
  } by {
    exactly_one_is_stricter(property, inner)
  }
}

pub spec fn type_of(value: Value) -> Type {
  match value {
    :null => :null
    :boolean(_) => :boolean
    :whole(_) => :integer
    :text(_) => :string
    :list(_) => :array
    :record(_) => :object
  }
}

pub spec fn typed_keywords_validate(keywords: Keywords, value: Value, matches: Matches) -> Bool {
  match value {
    :null | :boolean(_) => true
    :whole(number) => keywords.numbers.validate(number)
    :text(text) => keywords.characters.validate(text.char_count())
    :list(items) => keywords.item_counts.validate(items.size)
      and every item in items { validates(keywords.items, item, matches) }
    :record(members) => members_validate(keywords, members, matches)
  }
}

pub spec fn members_validate(
  keywords: Keywords,
  members: Map<Text, Value>,
  matches: Matches,
) -> Bool {
  (every name in keywords.required { members.has(name) })
    and (every name, property in keywords.properties {
      if members.get(name) is some(member) { validates(property, member, matches) }
    })
    and every name, member in members {
      keywords.properties.has(name) or validates(keywords.additional_properties, member, matches)
    }
}

// What the keywords ask of one name. `member` is none if it's absent.
pub spec fn member_validates(
  keywords: Keywords,
  name: Text,
  member: Value?,
  matches: Matches,
) -> Bool {
  value = member else return not keywords.required.has(name)
  validates(keywords.properties.get(name) else keywords.additional_properties, value, matches)
}

pub proof fn member_by_member(keywords: Keywords, members: Map<Text, Value>, matches: Matches) {
  claim members_validate(keywords, members, matches)
    == every name: Text { member_validates(keywords, name, members.get(name), matches) }
}

pub spec fn NumberKeywords.validate(self, number: Int) -> Bool {
  (if @minimum is some(bound) { number >= bound })
    and (if @maximum is some(bound) { number <= bound })
    and (if @exclusive_minimum is some(bound) { number > bound })
    and (if @exclusive_maximum is some(bound) { number < bound })
    and divides(@multiple_of, number)
}

pub spec fn Counts.validate(self, count: Int) -> Bool {
  count >= @min and if @max is some(max) { count <= max }
}

// A JSON Schema document as data, with its keywords as they're written.

import ./steps { Step }
import ./values { Literal }

// All the references to one definition share it.
pub type Subschema = boolean(Bool) | object(Frozen<Keywords>)

// A keyword that's absent has the value that asks for nothing.
pub data Keywords {
  types: List<Type>? = none,
  enum: List<Literal>? = none,
  constant: Literal? = none,
  numbers: NumberKeywords = NumberKeywords {},
  characters: Counts = Counts {},  // `minLength` and `maxLength`
  items: Subschema = :boolean(true),
  item_counts: Counts = Counts {},
  properties: Map<Text, Subschema> = Map(),
  required: Set<Text> = Set(),
  additional_properties: Subschema = :boolean(true),
  any_of: List<Subschema>? = none,
  all_of: List<Subschema> = [],  // What a `$ref` leads to is one of these.
}

// Each case has the name that `type` gives it.
pub type Type = null | boolean | integer | string | array | object

pub data NumberKeywords {
  minimum: Int? = none,
  maximum: Int? = none,
  exclusive_minimum: Int? = none,
  exclusive_maximum: Int? = none,
  multiple_of: Step = 1,
}

// A document's lengths can be larger than a Size.
pub type Count = Int where it >= 0
pub data Counts { min: Count = 0, max: Count? = none }

// The data that a schema accepts or rejects.

pub type Value =
  | null
  | boolean(Bool)
  | whole(Int)
  | text(Text)
  | list(List<Value>)
  | record(Map<Text, Value>)

// A value that has no parts. A schema can list these as its allowed values.
pub type Literal = null | boolean(Bool) | whole(Int) | text(Text)

pub fn Literal.value(self) -> Value {
  match self {
    :null => :null
    :boolean(flag) => :boolean(flag)
    :whole(number) => :whole(number)
    :text(text) => :text(text)
  }
}

// Returns none for a list or a record.
pub fn Value.literal(self) -> Literal? {
  claim if result is some(literal) {
    literal.value() == self
  } else {
    self is :list(_) | :record(_)
  }

  match self {
    :null => :null
    :boolean(flag) => :boolean(flag)
    :whole(number) => :whole(number)
    :text(text) => :text(text)
    :list(_) | :record(_) => none
  }
}

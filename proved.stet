// Laws about several of the package's calls. Its users can't import this file.

import ./intersect { Schema, Value, intersection }
import ./src/examples

// The result accepts a value exactly when every input does.
pub proof fn accepts_what_all_accept(inputs: [Schema], value: Value) {
  claim intersection(inputs).accepts(value) == every input in inputs { input.accepts(value) }
}

// Unless the result is `:nothing`, there's a value that every input accepts.
pub fn finds_every_contradiction(inputs: [Schema]) -> Bool {
  claim result

  merged = intersection(inputs)
  if merged is :nothing { return true }
  value = examples.example_of(merged)
  inputs.all(input => input.accepts(value))
}

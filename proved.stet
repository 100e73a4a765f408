// Laws about several of the package's calls. Its users can't import this file.

import ./intersect { Source, Value, merge }
import ./src/examples { example_of }

// The merged schema accepts a value exactly when every source does, and merging only fails if some
// source rejects it.
pub fn accepts_what_all_accept(sources: [Source], value: Value) -> Bool {
  claim result

  all_accept = sources.all(source => source.schema.accepts(value))
  merged = merge(sources) catch _ { return not all_accept }
  merged.accepts(value) == all_accept
}

// If merging succeeds, there's a value that every source accepts.
pub fn misses_no_contradiction(sources: [Source]) -> Bool {
  claim result

  merged = merge(sources) catch _ { return true }
  value = example_of(merged)
  sources.all(source => source.schema.accepts(value))
}

// Returns the levels of our path that another source's constraint disputes.
fn disputed(ours: List<PathPart>, theirs: List<PathPart>, rule: Rule) -> List<Size> {
  disputed_levels(constraint(0, ours, :forbidden), [constraint(1, theirs, rule)], depth: 0)
}

fn constraint(source_index: Size, path: List<PathPart>, rule: Rule) -> Constraint {
  Constraint { source: "team", source_index, path, rule }
}

test disputed {
  [:field("a")], [], :kind(:text)                    => [0]
  [:field("a")], [], :kind(:record)                  => []
  [:field("a")], [], :max_items(2)                   => [0]
  [:field("a")], [], :at_least(2)                    => [0]
  [:field("a")], [], :one_of([])                     => []
  [:field("a")], [:items], :forbidden                => [0]
  [:items], [], :kind(:list)                         => []
  [:items], [], :max_items(2)                        => []
  [:items], [:field("a")], :required                 => [0]
  [:field("a"), :items], [:field("b")], :kind(:text) => []
  [:field("a"), :items], [:other_fields(Frozen.of(["a"]))], :kind(:text) => []
  [:field("a"), :items], [:other_fields(Frozen.of(["b"]))], :kind(:text) => [1]
  [:other_fields(Frozen.of(["a"])), :items], [:other_fields(Frozen.of(["b"]))], :kind(:text) => [1]
}

test "each disputed level is given once, from the outside in" {
  ours = constraint(0, [:field("a"), :items], :forbidden)
  inner = constraint(1, [:field("a")], :kind(:text))
  expect disputed_levels(ours, [inner, constraint(2, [], :kind(:text)), inner], depth: 0) == [0, 1]
}

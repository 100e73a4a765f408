import intersect { list, record, whole }

test "each constraint has the path to where it was written" {
  schema = record([("a", :required(list(whole(max: 3))))], others: :nothing)
  expect constraints_of(schema, Origin { source: "team", source_index: 0 })
      .map(each => (each.path, each.rule))
    == [
      ([], :kind(:record)),
      ([:field("a")], :required),
      ([:field("a")], :kind(:list)),
      ([:field("a"), :items], :kind(:whole)),
      ([:field("a"), :items], :at_most(3)),
      ([:other_fields(Frozen.of(["a"]))], :forbidden),
    ]
}

// A document's rules for one value may conflict with each other.

import intersect { intersection, read_schema }
import random
import ./blame { check_clashes }
import ./clashes { clashes_of }
import ./read_clashes { clash_of }
import ./records { some_record }
import ./standard { some_document }
import ./writing { written }

test "a document that contradicts its base is explained like two sources" {
  document = `{"type":"object","properties":{"port":{"const":80}},"$ref":"#/$defs/base","$defs":{`
    + `"base":{"type":"object","required":["port"],`
    + `"properties":{"port":{"type":"integer","minimum":1024}}}}}`
  expect clash_of([document]) == """
    port is impossible:
      0: port is required
      0: port must be 80
      0: port must be at least 1024
    """
}

test "an optional field whose rules conflict is forbidden, and they're quoted if it's required" {
  document = `{"type":"object","properties":{`
    + `"n":{"type":"integer","allOf":[{"maximum":3},{"minimum":5}]}}}`
  expect written(intersection([read_schema(document)]))
    == `{"type":"object","properties":{"n":false}}`
  expect clash_of([document, `{"type":"object","required":["n"]}`]) == """
    n is impossible:
      1: n is required
      0: n must be at most 3
      0: n must be at least 5
    """
}

test "documents clash at the same fields, whether they're sources or the parts of one" {
  var rng = random.new(each(0..1000))
  documents = List.filled_by(2 + rng.below(3), _ => some_record(edit rng))
  as_sources = documents.map(document => read_schema(document))
  as_parts = [read_schema("\{\"allOf\":[{documents[1..].join(",")}]}"), as_sources[0]]
  expect clashes_of(as_parts).map(clash => clash.path).sorted()
    == clashes_of(as_sources).map(clash => clash.path).sorted()
  check_clashes(as_parts)
}

// Between them, these ask for each field and item of a random document.
const demands: List<Text> = [
  "true",
  `{"type":"object","required":["a"]}`,
  `{"type":"object","required":["b","c","unnamed"]}`,
  `{"type":"array","minItems":1}`,
]

test "a clash says that nothing is allowed only where a document does" {
  var rng = random.new(each(0..2000))
  document = some_document(edit rng).replace("false", "true").replace(`Items":0`, `Items":1`)
  schema = read_schema(document)
  for demand in demands {
    for clash in clashes_of([schema, read_schema(demand)]) {
      expect not clash.constraints.any(each => each.rule is :forbidden | :max_items(0))
    }
  }
}

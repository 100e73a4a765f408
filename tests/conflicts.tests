// A document's rules for one value may conflict with each other.

import intersect { intersection, read_schema }
import ./read_clashes { clash_of }
import ./writing { written }

test "a document that contradicts its base is explained like two sources" {
  document = `{"type":"object","properties":{"port":{"const":80}},"$ref":"#/$defs/base","$defs":{`
    + `"base":{"type":"object","required":["port"],`
    + `"properties":{"port":{"type":"integer","minimum":1024}}}}}`
  expect clash_of([document]) == """
    port is impossible:
      0: port is required
      0: port must be 80
      0: port must be at least 1024
    """
}

test "an optional field whose rules conflict is forbidden, and they're quoted if it's required" {
  document = `{"type":"object","properties":{`
    + `"n":{"type":"integer","allOf":[{"maximum":3},{"minimum":5}]}}}`
  expect written(intersection([read_schema(document)]))
    == `{"type":"object","properties":{"n":false}}`
  expect clash_of([document, `{"type":"object","required":["n"]}`]) == """
    n is impossible:
      1: n is required
      0: n must be at most 3
      0: n must be at least 5
    """
}

# intersect
Combines several schemas into one that accepts just what they all accept. You get one simplified schema, or the constraints that clash and the source of each. Schemas can be built in code, or [read and written as JSON Schema](#json-schema).

Add it to a program with `stet add PATH/TO/THIS/FOLDER acme/intersect`, and then:

```stet
import acme/intersect { Source, merge, record, whole }

fn main() {
  platform = record([
    ("memory", :required(whole(min: 128, step: 64))),
    ("debug_port", :optional(whole(min: 1024))),
  ])
  policy = record([
    ("memory", :optional(whole(max: 2000))),
    ("debug_port", :optional(whole(max: 1023))),
  ])

  for team in [whole(step: 96), whole(step: 500)] {
    merged = merge([
      Source { name: "platform", schema: platform },
      Source { name: "policy", schema: policy },
      Source { name: "team", schema: record([("memory", :optional(team))]) },
    ]) catch contradiction {
      Console.print("{contradiction}")
      continue
    }

    Console.print("{merged}")
    Console.print("{merged.accepts(:record(Map.of_pairs([("memory", :whole(384))])))}")
  }
}
```
```text
a record {
  memory: required, a whole number (at least 192, at most 1920, a multiple of 192)
  debug_port: forbidden
}
true
memory is impossible:
  platform: memory is required
  platform: memory must be at least 128
  platform: memory must be a multiple of 64
  policy: memory must be at most 2000
  team: memory must be a multiple of 500
```
demo/main.stet is a longer example. Build it with `stet build demo/main.stet -o tmp/demo`.

## Calls
| Call | What it does |
|-|-|
| `merge(sources)` | Returns the merged schema, or fails with a `Contradiction`. |
| `intersection(schemas)` | The same without names or an explanation. A contradiction is `:nothing`. |
| `simplify(schema)` | Tightens and prunes one schema. |
| `schema.accepts(value)` | Checks a value. |
| `example(schema)` | Returns a value that the schema accepts, if there is one. |
| `read_schema(json)` | Reads a JSON Schema document, or fails with a `Refusal`. |
| `write_schema(schema)` | Returns an indented JSON Schema document, or fails with `Unwritable`. |
| `read_value(json)` | Reads a value from JSON, or fails with a `Refusal`. |

A `Contradiction` has `clashes`: one for each impossible required field, or else one for the whole value. Each `Clash` lists constraints that can't all hold, and none of them can be left out. A `Constraint` has its `source`, its `path` in that source's schema, and its `rule`. To learn why an optional field became forbidden, merge again with a source that requires it.

A constraint also says what kind of value it's about. A rule on a field says that the value around it is a record, even if the field is optional, and a rule on items that it's a list. A bound or a step says that it's a number, and a length that it's a text or a list. So `:kind(:record)` is left out of a clash that already has a rule on one of that record's fields. If another constraint wants something else there, such as null, the printed clash spells it out: `policy: the value must be a record, and memory must be at most 5`.

A rule on a record's other fields is printed with a `*`, as in `team: * is forbidden (* is any field that isn't named beside this rule)`. That can be a field which the source names somewhere else, such as in another alternative.

Schemas and contradictions are plain data that you can match on (src/schemas.stet and src/constraints.stet), and they print as above.

## Schemas
A `Value` is null, a boolean, a 64-bit whole number, a text, a list or a record. There are no fractions. Bounds are inclusive, and any of them can be left out.

| Schema | Accepts |
|-|-|
| `:anything`, `:nothing`, `null()`, `boolean()` | What it says |
| `whole(min, max, step, offset)` | Numbers that are a whole number of steps from `offset`, which is 0 unless you give it. `whole(step: 2, offset: 1)` is the odd numbers |
| `text(min_length, max_length)` | Texts, measured in Unicode code points |
| `one_of_texts(…)`, `one_of_wholes(…)`, `:one_of([:null, :text("auto")])` | Just these values, which can't be lists or records |
| `list(items, min_length, max_length)` | Lists whose items all satisfy `items` |
| `record(fields, others)` | Records. Each named field is `:required(schema)`, `:optional(schema)` or `:forbidden`, and naming one twice panics. The rest have to satisfy `others`, which is `:anything` unless you give it, so `others: :nothing` closes the record |
| `:any_of([a, b])` | What at least one alternative accepts |
| `:all_of(all)` | What `all.merged` does. Only `read_schema` makes one, to keep a document's rules [for a clash](#clashes), and merging leaves none |

## JSON Schema
```stet
import acme/intersect { Source, merge, read_schema, read_value, write_schema }

fn main() {
  merged = merge([
    Source { name: "platform", schema: read_schema(`{"type":"integer","multipleOf":64}`) },
    Source { name: "policy", schema: read_schema(`{"type":"integer","exclusiveMaximum":2048}`) },
  ])

  Console.print(write_schema(merged))
  Console.print("{merged.accepts(read_value("1.92e3"))}")
  _ = read_schema(`{"pattern":"^x","minimum":1}`) catch refusal { Console.print("{refusal}") }
}
```
```text
{
  "type": "integer",
  "maximum": 1984,
  "multipleOf": 64
}
true
/pattern: isn't a keyword that can be read
/minimum: needs a `type` beside it, or in a schema that includes it
```

### Reading
`read_schema` takes text or bytes. It reads `true`, `false` and these keywords, with their meanings in draft 2020-12:
- `type` (one name or several, but never "number"), `enum`, `const`
- `minimum`, `maximum`, `exclusiveMinimum`, `exclusiveMaximum`, `multipleOf`
- `minLength`, `maxLength`, `items`, `minItems`, `maxItems`
- `properties`, `required`, `additionalProperties`
- `anyOf`, [`oneOf`](#tagged-unions-and-oneof), `allOf`, and `$ref` to an entry in the top's `$defs` or `definitions`

Numbers are read exactly, and 5.0 and 1e3 are whole. It ignores `$schema`, `$comment`, `title`, `description`, `default`, `examples`, `deprecated`, `readOnly`, `writeOnly`, `format`, `discriminator`, keywords that begin with `x-`, unused definitions and an `$id` at the top. It refuses:
- text that isn't JSON, or gives a name twice in one object
- any other keyword, or a malformed one
- a fraction or a number beyond 64 bits in a rule, and a list or record in `enum` or `const`
- a keyword about numbers, texts, lists or records, unless a `type` stands beside it, or in a schema for the same value that includes it through `anyOf`, `oneOf`, `allOf` or `$ref`
- a `oneOf` where one value can match two alternatives
- a `$ref` that leads anywhere else, or back into itself
- a document that, with its references followed, is over 200 schemas deep or holds over 1,000,000 of them

`read_value` refuses bad JSON, a repeated name, a fraction, a number beyond 64 bits and over 200 levels of lists and records.

A `Refusal` has `problems`, each with its JSON `pointer` and a `reason`, and prints one line for each. It gives every problem once, in the text's order, though an overlap in a `oneOf` may only show once the schemas that it depends on can be read. Bad JSON, a repeated name or an exceeded limit is reported alone.

A short document can stand for more than any machine holds, since `allOf` multiplies choices, and references and required names copy schemas. So a document is also refused if those copies would take more than about 1 GiB, and so is any text whose problems' pointers would. Both calls take `max_extra_bytes` to change that. NOTES.md has the finer points of reading.

### Tagged unions and oneOf
`oneOf` accepts a value that matches exactly one of its alternatives. It's read if no value can match two of them, as with a required tag that differs, different types, separate ranges or a `const` for each title. They're then merged, pruned and quoted like those of `anyOf`.
```json
{"type": "object", "required": ["kind"], "oneOf": [
  {"properties": {"kind": {"const": "disk"}}, "required": ["size"]},
  {"properties": {"kind": {"const": "memory"}}}
]}
```
The keywords beside it help to keep the alternatives apart, and so do those of the schemas that include it for the same value. Without `"required": ["kind"]` above, `{"size":1}` would match both, and the document is refused:
```text
/oneOf: needs alternatives that exclude one another, but one value can match both oneOf/0 and oneOf/1
```
To mend that, require the tag, or write `anyOf` if a value may match several. `discriminator` is ignored, whatever it holds, so it doesn't require the tag or choose an alternative.

### Clashes
Schemas that were read merge and clash like any others. A document that accepts nothing is still read, so that merging can explain it.

A clash quotes bounds and steps as the document wrote them, and an exclusive bound as the next whole number inside it. Where `enum`, `const`, `anyOf`, `oneOf`, `allOf` or `$ref` combines rules that can hold together, it may quote what they come to, so `"allOf":[{"minimum":2000},{"multipleOf":3}]` is "at least 2001". A bound that no value here can reach, such as a `minLength` over 2^56, is "forbidden". A `type` with several names is quoted as that many alternatives.

Rules that conflict within one document are explained like those of two sources. Here a document asks for port 80, and its `$ref` for at least 1024:
```text
port is impossible:
  team: port is required
  team: port must be 80
  team: port must be at least 1024
```
A required field that's impossible by the rules outside all alternatives gets its own clash, which names no alternative, whatever unions stand beside it. NOTES.md has the one exception. If a clash quotes two unions for one value, it tells them apart as "choice 1" and "choice 2".

For this, a schema that's read may hold an `:all_of`, with those rules beside what they come to. A constraint's `path` reaches them by `:part(index)`, which printed words leave out. Keeping them counts toward `max_extra_bytes`. If they don't fit, the document is read without them, and its clashes only quote what its rules come to.

### Writing
`write_schema` uses only the keywords above, with no references and no keyword at its default. It writes alternatives with `anyOf`, and never uses `oneOf` or `discriminator`. Fields keep their order, and a forbidden one is `false`. No keyword says "1 more than a multiple of 2", so such a step fails with an `Unwritable`, which has its `path` and `spacing`. Whatever was read, or merged from what was read, can be written.

A document reads back unless it's over the limits on depth and size. A `type` with several names is written as `anyOf`, which counts as a level.

## What's proved
These hold at any size or depth, for every call that returns or fails.

Merging:
- The merged schema accepts a value exactly when every source does. That includes steps and bounds anywhere in 64 bits, and steps whose combination is larger than that.
- If `merge` fails, no value satisfies all the sources. If it succeeds, some value does.
- The merged schema has no impossible alternative, and no required or optional field that's impossible. Each bound on its numbers is itself an allowed number.

Clashes:
- A contradiction has at least one clash, and no value meets all of a clash's constraints.
- If any one constraint is left out of a clash, some value meets the rest.
- Each constraint is in the schema that it blames, at its `path`, with the same numbers. That's the schema that `merge` was given. If it was read from a document, its numbers and the order and count of its alternatives [can differ from the text's](#clashes).
- A clash's `path` leads through required fields, and the last of them is impossible.

Building schemas and examples:
- The functions that build schemas accept what the table above says, and `record` keeps each field that it's given, in order.
- `example` returns an accepted value, or none only if there isn't one.

JSON Schema:
- A schema that's read accepts just the values that its document's keywords do, so a `oneOf` asks for exactly one of its alternatives. Taking those keywords from the text is only tested, including following references and noticing that there's a `oneOf`.
- Where an `:all_of` keeps rules, together they accept just what its `merged` does.
- A written document's keywords accept just the values that its schema does. Printing them as text is only tested.
- Writing fails exactly when some step's offset isn't a multiple of that step.

Where the proofs stop:
- They don't show that a call ends, or has enough stack or memory.
- They don't rule out every panic. The package's indexes are proved to be in range, and its arithmetic not to overflow, apart from counters that go up by one. But a few of its own assumptions are checked on every call instead, and so is the rule that `record` is given no name twice.
- They don't say which documents are refused, or cover `read_value`.
- They're about a contradiction's data, and not its printed words. In that data, a rule on a field also asks for a record, as described under [Calls](#calls).
- Where "some value" is promised, it may be too long to fit in memory.

The claims are in intersect.stet, proved.stet, src/all_of.stet, src/read_schema.stet and src/write_schema.stet. They rest on definitions of what a schema accepts (`allows` in src/schemas.stet), what keywords accept (`validates` in src/documents.stet) and what a constraint says (src/meaning.stet and src/quoting.stet).

## What's only tested
The tests use examples, and up to 6,000 random sets of schemas. Half of those have numbers anywhere in 64 bits, and up to nine levels.
- Which clashes are reported: one for each impossible required field, under its whole path, and with the earlier source blamed where there's a choice.
- That a document's conflicts are quoted, and that a union hides no field's clash. Thousands of random documents are compared with their parts as separate sources, and with themselves before unions were added.
- The printed words. Random clashes, of schemas that were built in code or read, are read back from their words and compared with their data. The words are also checked to clash for a reader who takes `*` as its note says, and doesn't know that a rule on a field asks for a record. Generated names and texts are checked not to add a line or control a terminal. Apart from that, a schema's own words are only tested on examples.
- The order of merged fields, alternatives and allowed values, and that a side with no bound stays open.
- That an alternative which another one plainly covers is dropped. It may stay if covering it takes several of the other's inner alternatives or allowed values, as with a field of 1 to 2 beside one that allows 1, 2 and 3. Dropping one is proved to change nothing.
- That a document's text means what the standard says, as it's read and as it's written. Thousands of random documents and schemas are compared with a plain validator (tests/standard.tests), which also checks that what's read or merged can be written and reads back.
- That a `oneOf` is only refused for an overlap if some value does match both alternatives, and otherwise gives the same schema as `anyOf`. Those are tested on thousands of random documents.
- Refusals, the limits, reading values, and that a clash quotes a document's own numbers. Those are tested on examples.
- That no text makes reading panic. The tests try damaged copies of their texts, and the largest and most explosive shapes that we know (test/large_json.stet).
- That a program with `must only panic explicitly` can make every call and still pass `stet prove` (slow/importer.sh, which the gate doesn't run).

## Speed
Two records of 20,000 fields, or two lists of 200,000 allowed values, merge or are explained in a few tenths of a second, or a second or two inside a list or an alternative (test/large.stet). Alternatives are the costly part:
- They multiply, in the order of the sources. Ten sources that each offer two unrelated choices can merge into 1,024 alternatives, and each pair of those is compared. So put a source that settles those choices first.
- Explaining merges again for each constraint that it blames. For 100 alternatives that all clash with 100 others, that takes a second or two, and it grows with the cube of their number. It takes about ten seconds for 1,000 against one, or for 300 against one inside a list.
- Explaining also tries doing without the constraints that settle choices, so those can multiply even though the merge was instant. Inside a list, 14 two-way choices that all play a part in a clash take more than 20 seconds.

`intersection` skips the explanation. `accepts` goes through the allowed values one at a time, for each item that it checks.

A document of 1,000,000 schemas is read, written and read back in about six seconds, with under 2 GB. Reading limits memory but not time. Two long lists of alternatives that apply to one value are tried pair by pair, and many parts of an `allOf` that offer choices take time by the square of their number. If documents come from strangers, limit the CPU time for reading and merging them, and the memory for merging.

A `oneOf` of 1,000,000 schemas is read in about two seconds, if its alternatives are allowed values, or records that a required `const` or `enum` field tells apart. Other alternatives are compared pair by pair, so 5,000 ranges take half a second and 40,000 about 40 seconds. A schema is gone through again for each `oneOf` around it, so 1,000,000 schemas inside 99 of them take about 30 seconds.

A union of 1,000 tagged records is read and merged in about a second, wherever the tag stands among their fields, and even if they share a field with 2,000 allowed values, with titles or without (test/large_unions.stet). Unions add little to the time for a clash that they play no part in (test/large_clashes.stet), though reading still multiplies those that apply to one value.

Schemas that are built in code are trusted. They have no limit on size or depth, and nesting that is deep enough to overflow the stack panics. `example` builds a text or a list as long as its minimum, so `text(min_length: 1 << 40)` uses up the memory. That goes for a `minLength` that was read too. If you build schemas from strangers' data, limit their depth, the CPU time and the memory, and check that no record names a field twice.

# intersect
A value sometimes has to satisfy several schemas at once, such as a platform's, a company policy's and a team's own. This package merges them into one simplified schema that accepts just what they all accept. If no value could satisfy them all, it tells you which constraints clash and where each came from.

You can build the schemas in code, or [read and write them as JSON Schema](#json-schema).

## Merging schemas
Add the package to your program with `stet add PATH/TO/THIS/FOLDER acme/intersect`. Then give each schema a name, and pass them all to `merge`.

```stet
import acme/intersect { Source, merge, record, whole }

fn main() {
  platform = record([
    ("memory", :required(whole(min: 128, step: 64))),
    ("debug_port", :optional(whole(min: 1024))),
  ])
  policy = record([
    ("memory", :optional(whole(max: 2000))),
    ("debug_port", :optional(whole(max: 1023))),
  ])

  for team in [whole(step: 96), whole(step: 500)] {
    merged = merge([
      Source { name: "platform", schema: platform },
      Source { name: "policy", schema: policy },
      Source { name: "team", schema: record([("memory", :optional(team))]) },
    ]) catch contradiction {
      Console.print("{contradiction}")
      continue
    }

    Console.print("{merged}")
    Console.print("{merged.accepts(:record(Map.of_pairs([("memory", :whole(384))])))}")
  }
}
```
It prints this:
```text
a record {
  memory: required, a whole number (at least 192, at most 1920, a multiple of 192)
  debug_port: forbidden
}
true
memory is impossible:
  platform: memory is required
  platform: memory must be at least 128
  platform: memory must be a multiple of 64
  policy: memory must be at most 2000
  team: memory must be a multiple of 500
```
The first team's rules merge. The two steps become one, the bounds tighten to fit it, and `debug_port` is forbidden because no port suits both sources. The second team's rules leave no value for a required field, so `merge` fails with a *clash*: a list of constraints that can't all hold.

demo/main.stet is a longer example. Build it with `stet build demo/main.stet -o tmp/demo`.

## What's proved
These hold for schemas of any size or depth, and for numbers anywhere in 64 bits.

- **Merging is exact.** The merged schema accepts a value exactly when every source does. If `merge` fails, no value satisfies all the sources, and if it succeeds, some value does.
- **Nothing impossible is left.** The merged schema has no impossible alternative, and no required or optional field that's impossible. Each bound on its numbers is itself an allowed number.
- **A clash is real, and has nothing to spare.** A contradiction has at least one clash. No value meets all of a clash's constraints, but if any one is left out, some value meets the rest. Here a rule on a field [also asks for a record](#clashes).
- **A clash points to the right places.** Each constraint is in the schema that it blames, at its `path`, with the same numbers. For a document, that's the schema that was read, which [can differ from its text](#clashes-in-documents). The clash's own `path` leads through required fields, and the last of them is impossible.
- **Schemas and examples are what they say.** The functions that build schemas accept what [the table below](#schemas) says, and `record` keeps each field that it's given, in order. `example` returns an accepted value, or none only if there isn't one.
- **Reading and writing keep the meaning of the keywords.** A schema that's read accepts just the values that its document's keywords do, and so do any rules that it keeps for a clash. A written document's keywords accept just the values that its schema does. Writing fails exactly when some step's offset isn't a multiple of that step.

The proofs cover every call that returns or fails. They don't show that a call ends, or that it has enough stack or memory, and a value that they promise may be too long to fit in memory. They rule out a bad index and an overflow, apart from counters that go up by one, but not every panic: a few of the package's own assumptions are checked on every call instead, and so is the rule that `record` is given no name twice.

## What's only tested
- **The JSON text is only tested.** That covers taking keywords from it, following references, noticing that there's a `oneOf`, and printing a document. Thousands of random documents and schemas are compared with a plain validator, and what's read or merged is checked to be written and to read back.
- **The printed words are only tested,** since the proofs are about a contradiction's data. Thousands of random clashes are read back from their words, which have to be true of their sources and to clash just as they're printed. Generated names and texts are checked not to add a line or control a terminal. A schema's own words are tested on examples.
- **Which clashes are reported is only tested.** Random schemas and documents check that each impossible required field gets one, that a document's own conflicts are quoted, and that a union hides no field's clash. Tests also check that the earlier source is blamed where there's a choice, and that a clash quotes a document's own numbers.
- **The shape of the merged schema is only tested.** That covers the order of its fields, alternatives and allowed values, that a side with no bound stays open, and that an alternative which another one plainly covers is dropped.
- **Refusals, limits and `read_value` are only tested,** mostly on examples. Thousands of random documents check that a `oneOf` is only refused for an overlap if some value does match both alternatives, and otherwise gives the same schema as `anyOf`.
- **That no text makes reading panic is only tested,** on damaged copies of the tests' texts, and on the largest and most explosive shapes that we know.
- **That a program with `must only panic explicitly` can make every call** and still pass `stet prove` is only tested, by slow/importer.sh.

## Schemas
A `Value` is null, a boolean, a signed 64-bit whole number, a text, a list or a record. There are no fractions, so give those in a smaller unit, such as cents or millicores. Bounds are inclusive, and any of them can be left out.

| Schema | Accepts |
|-|-|
| `:anything`, `:nothing`, `null()`, `boolean()` | What it says |
| `whole(min, max, step, offset)` | Numbers that are a whole number of steps from `offset`. That's 0 unless you give it, whatever `min` is. `whole(step: 2, offset: 1)` is the odd numbers |
| `text(min_length, max_length)` | Texts, measured in Unicode code points |
| `one_of_texts(…)`, `one_of_wholes(…)`, `:one_of([:null, :text("auto")])` | Just these values, which can't be lists or records |
| `list(items, min_length, max_length)` | Lists whose items all satisfy `items` |
| `record(fields, others)` | Records. Each named field is `:required(schema)`, `:optional(schema)` or `:forbidden`, and naming one twice panics. The rest have to satisfy `others`, which is `:anything` unless you give it, so `others: :nothing` closes the record |
| `:any_of([a, b])` | What at least one alternative accepts |
| `:all_of(all)` | What `all.merged` does. Only `read_schema` makes one, [for the sake of clashes](#clashes-in-documents), and merging leaves none |

## Calls
| Call | What it does |
|-|-|
| `merge(sources)` | Returns the merged schema, or fails with a `Contradiction`. |
| `intersection(schemas)` | Merges without names, and spends no time on an explanation. A contradiction is `:nothing`. |
| `simplify(schema)` | Tightens and prunes one schema. |
| `schema.accepts(value)` | Checks a value. |
| `example(schema)` | Returns a value that the schema accepts, if there is one. |
| `read_schema(json)` | Reads a JSON Schema document, or fails with a `Refusal`. |
| `write_schema(schema)` | Returns an indented JSON Schema document, or fails with `Unwritable`. |
| `read_value(json)` | Reads a value from JSON, or fails with a `Refusal`. |

Schemas and contradictions print as above. They're also plain data that you can match on, as declared in src/schemas.stet and src/constraints.stet.

## Clashes
A `Contradiction` has `clashes`: one for each impossible required field, or else one for the whole value. Each `Constraint` in a `Clash` has its `source`, its `path` in that source's schema, and its `rule`. To learn why an optional field became forbidden, merge again with a source that requires it.

A constraint also says what kind of value it's about. A rule on a field says that the value around it is a record, even if the field is optional, and a rule on items says that it's a list. A bound or a step says that it's a number, and a length says that it's a text or a list. So `:kind(:record)` is left out of a clash that already has a rule on one of that record's fields. If another constraint wants something else there, such as null, the printed clash spells it out: `policy: the value must be a record, and memory must be at most 5`.

A rule on a record's other fields is printed with a `*`, as in `team: * is forbidden (* is any field that isn't named beside this rule)`. That can be a field which the source names somewhere else, such as in another alternative.

## JSON Schema
```stet
import acme/intersect { Source, merge, read_schema, read_value, write_schema }

fn main() {
  merged = merge([
    Source { name: "platform", schema: read_schema(`{"type":"integer","multipleOf":64}`) },
    Source { name: "policy", schema: read_schema(`{"type":"integer","exclusiveMaximum":2048}`) },
  ])

  Console.print(write_schema(merged))
  Console.print("{merged.accepts(read_value("1.92e3"))}")
  _ = read_schema(`{"pattern":"^x","minimum":1}`) catch refusal { Console.print("{refusal}") }
}
```
```text
{
  "type": "integer",
  "maximum": 1984,
  "multipleOf": 64
}
true
/pattern: isn't a keyword that can be read
/minimum: needs a `type` beside it, or in a schema that includes it
```

### Reading
`read_schema` takes text or bytes. It reads every document as draft 2020-12, even if its `$schema` names an older one. It reads `true`, `false` and these keywords:
- `type` (one name or several, but never "number"), `enum`, `const`
- `minimum`, `maximum`, `exclusiveMinimum`, `exclusiveMaximum`, `multipleOf`
- `minLength`, `maxLength`, `items`, `minItems`, `maxItems`
- `properties`, `required`, `additionalProperties`
- `anyOf`, [`oneOf`](#tagged-unions-and-oneof), `allOf`, and `$ref` to an entry in the top's `$defs` or `definitions`

Numbers are read exactly, and 5.0 and 1e3 are whole. It ignores `$schema`, `$comment`, `title`, `description`, `default`, `examples`, `deprecated`, `readOnly`, `writeOnly`, `format`, `discriminator`, keywords that begin with `x-`, unused definitions and an `$id` at the top. It refuses:
- text that isn't JSON, or gives a name twice in one object
- any other keyword, or a malformed one
- a fraction or a number beyond 64 bits in a rule, and a list or record in `enum` or `const`
- a keyword about numbers, texts, lists or records, unless a `type` stands beside it, or in a schema for the same value that includes it through `anyOf`, `oneOf`, `allOf` or `$ref`
- a `oneOf` where one value can match two alternatives
- a `$ref` that leads anywhere else, or back into itself
- a document that, with its references followed, is over 200 schemas deep or holds over 1,000,000 of them

`read_value` refuses bad JSON, a repeated name, a fraction, a number beyond 64 bits and over 200 levels of lists and records.

A `Refusal` has `problems`, each with its JSON `pointer` and a `reason`, and prints one line for each. It gives every problem once, in the text's order. Bad JSON, a repeated name or an exceeded limit is reported alone.

A short document can stand for more than any machine holds, since `allOf` multiplies choices, and references and required names copy schemas. So a document is also refused if those copies would take more than about 1 GiB, and so is any text whose problems' pointers would. Both calls take `max_extra_bytes` to change that.

### Tagged unions and oneOf
`oneOf` accepts a value that matches exactly one of its alternatives. It's read if no value can match two of them, as with a required tag that differs, different types, separate ranges or a `const` for each title. They're then merged, pruned and quoted like those of `anyOf`.
```json
{"type": "object", "required": ["kind"], "oneOf": [
  {"properties": {"kind": {"const": "disk"}}, "required": ["size"]},
  {"properties": {"kind": {"const": "memory"}}}
]}
```
The keywords beside it help to keep the alternatives apart, and so do those of the schemas that include it for the same value. Without `"required": ["kind"]` above, `{"size":1}` would match both, and the document is refused:
```text
/oneOf: needs alternatives that exclude one another, but one value can match both oneOf/0 and oneOf/1
```
To mend that, require the tag, or write `anyOf` if a value may match several. A `discriminator` doesn't require the tag or choose an alternative.

### Clashes in documents
A document that accepts nothing is still read, so that merging can explain it. Rules that conflict within one document are explained like those of two sources. Here a document asks for port 80, and its `$ref` asks for at least 1024:
```text
port is impossible:
  team: port is required
  team: port must be 80
  team: port must be at least 1024
```
What's quoted can differ from the document's text:
- Bounds and steps are as the document wrote them, but an exclusive bound is the next whole number inside it.
- Where `enum`, `const`, `anyOf`, `oneOf`, `allOf` or `$ref` combines rules that can hold together, a clash may quote what they come to. So `"allOf":[{"minimum":2000},{"multipleOf":3}]` is "at least 2001", and alternatives may differ in their order and count.
- A `type` with several names is quoted as that many alternatives. Two unions for one value are told apart as "choice 1" and "choice 2".
- Values with titles take a line each, so thousands of them take many seconds. But if another rule of the document is about the same value, they're quoted as one list.

So that it can be quoted, a schema that's read may hold an `:all_of`, which has the document's rules beside what they come to. A constraint's `path` reaches them by `:part(index)`, which printed words leave out. A choice that stands alone for a field or an item is part 0. Keeping these rules counts toward `max_extra_bytes`. If they don't fit, the document is read without them, and its clashes only quote what its rules come to.

### Writing
`write_schema` uses only the keywords that can be read, with no references and no keyword at its default. The keywords that reading ignored, such as `format` and `default`, are missing from what's written. Alternatives are written with `anyOf`, and never `oneOf`. Fields keep their order, and a forbidden one is `false`.

No keyword says "1 more than a multiple of 2", so such a step fails with an `Unwritable`, which has its `path` and `spacing`. Whatever was read, or merged from what was read, can be written. It reads back unless it's over the limits on depth and size. That can happen to a deep document, since a `type` with several names is written as `anyOf`, which counts as a level.

## Speed
Size alone is cheap. Two records of 20,000 fields, or two lists of 200,000 allowed values, merge or are explained in a second or two at most. A document of 1,000,000 schemas is read, written and read back in about six seconds, with under 2 GB. But `accepts` goes through the allowed values one at a time.

Alternatives are the costly part, since they multiply in the order of the sources. Ten sources that each offer two unrelated choices can merge into 1,024 alternatives, and each pair of those is compared. So put a source that settles those choices first. Reading multiplies a document's unions for one value too, and many parts of an `allOf` that offer choices take time by the square of their number.

Explaining merges again for each constraint that it blames, and tries doing without those that settle choices. So it can be slow even though the merge was instant. A document's unions add little to a clash that they play no part in.

| Job | Time |
|-|-|
| Explaining 100 alternatives against 100 | 1 or 2 s, by the cube of their number |
| Explaining 1,000 alternatives against one, or 300 inside a list | 10 s |
| Explaining 14 two-way choices inside a list, which all play a part | Over 20 s |
| Reading and merging 1,000 tagged records, even if they share 2,000 allowed values, with any order of fields and with titles or without | 1 s |
| Reading a `oneOf` of 1,000,000 schemas that are allowed values, or records that a required `const` or `enum` tells apart | 2 s |
| Reading a `oneOf` of 5,000 ranges, or of 40,000, which are compared pair by pair | 0.5 s, or 40 s |
| Reading 1,000,000 schemas inside 99 `oneOf`s, each of which goes through them again | 30 s |

## Schemas from strangers
Reading limits memory but not time. So if documents come from strangers, limit the CPU time for reading and merging them, and the memory for merging.

Schemas that are built in code are trusted. They have no limit on size or depth, and nesting that's deep enough to overflow the stack panics. If you build them from strangers' data, limit their depth, the CPU time and the memory, and check that no record names a field twice.

`example` builds a text or a list as long as its minimum. So `text(min_length: 1 << 40)` uses up the memory, and so does such a `minLength` in a document.

## Where to read more
[NOTES.md](NOTES.md) has the rules that must always hold, and the finer points that this page leaves out. [AGENTS.md](AGENTS.md) says where the code and the tests are.

The claims are in intersect.stet, proved.stet, src/all_of.stet, src/read_schema.stet and src/write_schema.stet. They rest on definitions of what a schema accepts (`allows` in src/schemas.stet), what keywords accept (`validates` in src/documents.stet) and what a constraint says (src/meaning.stet, src/quoting.stet and `quoted_parts` in src/all_of.stet).

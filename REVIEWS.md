# Reviews

## 2027-01-07, at 5a39698
No wrong answer, lost rule or panic was found. There are three bugs, all of time: a tagged union whose variants share a field with many allowed values takes minutes.

What was tried, through a caller built with `stet build`:
- 20,000 random documents with `oneOf`, `anyOf`, `allOf` and `$ref`. Python's `jsonschema` agreed on all 18,203 that were read, on 133 values each. The rest were refused for an overlap.
- 16,000 merges of one to three of those. Each result agreed with its sources, as written and as read back, and none of those values met all the sources of a contradiction.
- Numbers at the edges of 64 bits, huge exponents, surrogates, bad UTF-8, escaped and repeated names, odd `$ref`s, fields named like keywords, and both sides of the limits on depth and size.
- Large unions, changing one thing at a time and comparing times. Three or four ran at once on four cores.

### Bugs
The inputs are in Python, and each is passed as `json.dumps(…)`.
```python
def titled(m): return {"oneOf": [{"const": f"z{i}", "title": f"Z{i}"} for i in range(m)]}
def enum(m): return {"enum": [f"z{i}" for i in range(m)]}

def beside(n, zone):  # The shared field stands beside the union.
    return {"type": "object", "required": ["kind"], "properties": {"zone": zone},
            "oneOf": [{"properties": {"kind": {"const": f"k{i}"}}} for i in range(n)]}

def within(n, zone, required):  # Each variant refers to it.
    return {"$defs": {"z": zone}, "oneOf": [
        {"type": "object", "required": required,
         "properties": {"zone": {"$ref": "#/$defs/z"}, "kind": {"const": f"k{i}"}}}
        for i in range(n)]}
```

**1. Reading a tagged union takes minutes if a field beside it has many allowed values.**
- Input: `read_schema` of `beside(300, titled(600))`, which is 31 KB: 300 kinds of event, and a time zone with a title for each value. Those are the two uses of `oneOf` that the ticket names.
- Right answer: it's read within a second or two. README.md gives two seconds for 1,000,000 schemas, if a required `const` tells the records apart or the alternatives are allowed values. This has about 1,200.
- Seen: it's read after 155 s. `beside(1000, titled(250))` takes 290 s, and `beside(1000, enum(600))` 36 s. With `"type":"string"` added to the zone, `beside(100, titled(2000))` was stopped at 150 s. Writing the union with `anyOf` is as slow.
- To compare: the larger `beside(1001, titled(600))` takes 0.1 s. So does the first input, if `"kind":{"type":"string"}` is put ahead of `zone` in the top's `properties`.

**2. Reading a tagged union takes minutes if its variants require a field that has more allowed values than the tag.**
- Input: `read_schema` of `within(1000, enum(8000), ["kind", "zone"])`, which is 175 KB. There are about 8,000 language codes, for one.
- Right answer: it's read within a second or two, by the same sentence of README.md.
- Seen: it's read after 302 s. With 500 variants it takes 77 s. With `kind` ahead of `zone` in `properties`, 1,000 still take 27 s.
- To compare: it takes 0.3 s with `anyOf` for `oneOf`, and 0.5 s if `zone` isn't required.

**3. Merging such a union takes minutes, depending on the order of its fields.**
- Input: `within(1000, enum(2000), ["kind"])`, which is 120 KB and is read in 0.2 s, merged with `{"type":"object","properties":{"kind":{"const":"k1"}}}`.
- Right answer: the one variant that's left, within seconds. This is the ticket's case 8, which allows 10 s, with one optional field added.
- Seen: the right schema after 115 s. With `enum(600)` it takes 40 s, and `intersection` with the settling source first, as README.md advises, takes 34 s.
- To compare: with `kind` ahead of `zone` in each variant's `properties`, it takes 0.4 s.

### For the owner to decide
README.md or NOTES.md names each of these gaps. Each was tried, and could hurt a user.
- **Giving allowed values titles can make a clash slow and too long to read.** `within(20, titled(250), ["kind", "zone"])`, which is 10 KB, against a `zone` of `{"const":"no"}` takes 31 s and prints 5,022 lines. With `enum(250)` it's 0.1 s and 42 lines. A string with 8,000 titled values against one other value takes 39 s and 8,002 lines, where an `enum` is instant and takes 3.
- **A clash can number alternatives differently from the document.** Take `{"type":["string","integer"],"oneOf":[{"const":"auto"},{"type":"integer","minimum":1}]}` against `{"type":"integer","maximum":0}`. It says that "auto" is alternative 2 of 2, and "at least 1" is alternative 1. If a keyword beside the `oneOf` rules out the first of three, the second is "1 of 2". So a user may edit the wrong one.
- **A union that can be read quickly may not merge quickly.** 10,000 tagged records take 4 s to merge with a source that picks one, and 50,000 were stopped at 60 s.
- **Some common `oneOf`s still have to be edited by hand** (the open question in NOTES.md). These are refused: a union with a `discriminator` whose tag isn't required, "exactly one of a and b", a list of texts or a list of numbers, and alternatives that differ only in `format`. So is a field's union whose tag is required only by another part of the outer record's schema, though no valid value could match two alternatives.
- **What's read may not read back once it's written.** 150 nested `"type":["array","null"]` are read and written, but the written document is refused as too deep.

## 2027-01-07, at bf82bc7
This looked where the review above didn't: at explanations, refusals, order and the ticket's promise about older documents. No schema accepted or rejected the wrong value, and nothing panicked. There are three more bugs. The first two are about a clash in a field that stands beside a union.

What was tried, through a caller built with `stet build`:
- 10,000 random `oneOf`s inside up to three levels of `allOf`, `anyOf` and `$ref`, of which 4,661 were refused. Each verdict, pointer and named pair agreed with a search of values by Python's `jsonschema`.
- 20,000 random documents with no `oneOf`. Each is printed and written just as at dd1aa84, before the ticket, and none grows when five copies of it are merged. Four large ones are read as quickly as before.
- 18,190 of those with faults planted in them, some under odd names. Each refusal had just the planted pointers, in the text's order.
- 80,000 damaged texts, each read as a schema and as a value. They were refused as bad JSON just when Python's `json` refused them.
- Numbers of a million digits, and writing and merging 199 nested records that may be null.
- Clashes in unions that are nested, side by side, in a list or beside shared fields. Three or four ran at once on four cores.

### Bugs
The inputs in Python are passed as `json.dumps(…)`.
```python
def events(n, m):  # There are n kinds of event, which share m more fields.
    shared = {f"f{i}": {"type": ["string", "null"]} for i in range(m)}
    return {"type": "object", "required": ["kind", "memory"],
            "properties": {"memory": {"type": "integer", "minimum": 128}, **shared},
            "oneOf": [{"properties": {"kind": {"const": f"k{i}"}}} for i in range(n)]}

def switches(n):  # Each switch that's on needs its options.
    return {"type": "object", "required": ["memory"] + [f"s{i}" for i in range(n)],
            "properties": {"memory": {"type": "integer", "minimum": 128}},
            "allOf": [{"oneOf": [{"properties": {f"s{i}": {"const": True}}, "required": [f"o{i}"]},
                                 {"properties": {f"s{i}": {"const": False}}}]} for i in range(n)]}

policy = {"type": "object", "properties": {"memory": {"type": "integer", "maximum": 64}}}
```

**1. Explaining two bounds that clash takes minutes, if their field stands beside unions that play no part.**
- Input: `merge` of `switches(10)`, which is under 2 KB, with `policy`.
- Right answer: within seconds, that `memory` is required, at least 128 and at most 64. README.md warns of choices that play a part in a clash, and none of these does. Even for 1,000 alternatives against one, it gives about ten seconds.
- Seen: 2,051 lines, after 145 s in one run and 187 s in another. They repeat the two rules for each "alternative N of 1024". `switches(11)` was stopped at 400 s. A single union does it too: `events(300, 50)`, which is 15 KB, takes 65 to 88 s and prints 603 lines.
- To compare: move the `allOf` or `oneOf` to a source of its own, with the same `type` and `required`. Then the clash has those three constraints, and takes 3.7 s for `switches(10)` and 0.6 s for `events(300, 50)`.

**2. Beside a union, an impossible required field gets no clash of its own, and a second one isn't reported.**
- Input: `merge` of these two, as s0 and s1.
  ```json
  {"type":"object","required":["memory","cpu","kind"],"properties":{"memory":{"type":"integer","minimum":128},"cpu":{"type":"integer","minimum":2}},"oneOf":[{"properties":{"kind":{"const":"a"}}},{"properties":{"kind":{"const":"b"}}}]}
  {"type":"object","properties":{"memory":{"type":"integer","maximum":64},"cpu":{"type":"integer","maximum":1}}}
  ```
- Right answer: two clashes, at `memory` and at `cpu`. README.md promises "one for each impossible required field". NOTES.md excepts fields inside an alternative, but the document has these outside its alternatives. README.md lets combined rules be quoted as what they come to, but doesn't say that a clash may go missing.
- Seen: one clash, for the whole value, with nothing about `cpu`. It also sends the user to alternatives that don't mention `memory`. `anyOf` gives the same.
  ```text
  the value is impossible:
    s0: memory is required, in alternative 1 of 2 for the value
    s0: memory must be at least 128, in alternative 1 of 2 for the value
    s0: memory is required, in alternative 2 of 2 for the value
    s0: memory must be at least 128, in alternative 2 of 2 for the value
    s1: memory must be at most 64
  ```
- To compare: without the `oneOf`, or with it in a source of its own, both clashes are reported.

**3. A later source that lists no values can reorder the first source's allowed values.** This one is minor.
- Input: `merge` of `{"enum":["auto",1,2,4]}` with `{"type":["integer","string"]}`.
- Right answer: `{"enum":["auto",1,2,4]}`. NOTES.md says that allowed values follow the order of the sources, and only the first source lists any. A form that's made from the result would show that order.
- Seen: `{"enum":[1,2,4,"auto"]}`. With both keywords in one document, the order is kept.

### For the owner to decide
README.md or NOTES.md names each of these gaps. Each was tried, and could hurt a user.
- **A document that contradicts its own base isn't explained.** If a `$ref` requires a `port` of at least 1024, and `properties` beside it gives `{"const":80}`, the whole clash is "the value is forbidden". It names no field and no number.
- **Extending a base with `allOf` is refused unless the `type` is repeated.** `{"allOf":[{"$ref":"#/$defs/base"},{"required":["a"]}]}` is refused at `required`, though the base says `"type":"object"`.
- **Explaining is far slower than README.md's figures if the variants have many fields.** Take a required, non-empty list of 200 closed variants with 20 more fields each, against a policy that each item has an `owner`. It takes 172 s, where README.md gives about ten seconds for 300 inside a list.
- **A document of an older draft is read as 2020-12 without a word.** Draft 7 ignores the keywords beside a `$ref`, but here they apply even if `$schema` names that draft. So the result can reject values that the document's own validator accepts.
- **Ignored keywords are missing from what's written, without a word.** `{"type":"integer","format":"int32","default":1}` comes back as `{"type":"integer"}`. A tool that enforces `format` accepts more from the merged document than from its source.

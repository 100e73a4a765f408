# Reviews

## 2027-01-07, at 5a39698
No wrong answer, lost rule or panic was found. There are three bugs, all of time: a tagged union whose variants share a field with many allowed values takes minutes.

What was tried, through a caller built with `stet build`:
- 20,000 random documents with `oneOf`, `anyOf`, `allOf` and `$ref`. Python's `jsonschema` agreed on all 18,203 that were read, on 133 values each. The rest were refused for an overlap.
- 16,000 merges of one to three of those. Each result agreed with its sources, as written and as read back, and none of those values met all the sources of a contradiction.
- Numbers at the edges of 64 bits, huge exponents, surrogates, bad UTF-8, escaped and repeated names, odd `$ref`s, fields named like keywords, and both sides of the limits on depth and size.
- Large unions, changing one thing at a time and comparing times. Three or four ran at once on four cores.

### Bugs
The inputs are in Python, and each is passed as `json.dumps(…)`.
```python
def titled(m): return {"oneOf": [{"const": f"z{i}", "title": f"Z{i}"} for i in range(m)]}
def enum(m): return {"enum": [f"z{i}" for i in range(m)]}

def beside(n, zone):  # The shared field stands beside the union.
    return {"type": "object", "required": ["kind"], "properties": {"zone": zone},
            "oneOf": [{"properties": {"kind": {"const": f"k{i}"}}} for i in range(n)]}

def within(n, zone, required):  # Each variant refers to it.
    return {"$defs": {"z": zone}, "oneOf": [
        {"type": "object", "required": required,
         "properties": {"zone": {"$ref": "#/$defs/z"}, "kind": {"const": f"k{i}"}}}
        for i in range(n)]}
```

**1. Reading a tagged union takes minutes if a field beside it has many allowed values.**
- Input: `read_schema` of `beside(300, titled(600))`, which is 31 KB: 300 kinds of event, and a time zone with a title for each value. Those are the two uses of `oneOf` that the ticket names.
- Right answer: it's read within a second or two. README.md gives two seconds for 1,000,000 schemas, if a required `const` tells the records apart or the alternatives are allowed values. This has about 1,200.
- Seen: it's read after 155 s. `beside(1000, titled(250))` takes 290 s, and `beside(1000, enum(600))` 36 s. With `"type":"string"` added to the zone, `beside(100, titled(2000))` was stopped at 150 s. Writing the union with `anyOf` is as slow.
- To compare: the larger `beside(1001, titled(600))` takes 0.1 s. So does the first input, if `"kind":{"type":"string"}` is put ahead of `zone` in the top's `properties`.

**2. Reading a tagged union takes minutes if its variants require a field that has more allowed values than the tag.**
- Input: `read_schema` of `within(1000, enum(8000), ["kind", "zone"])`, which is 175 KB. There are about 8,000 language codes, for one.
- Right answer: it's read within a second or two, by the same sentence of README.md.
- Seen: it's read after 302 s. With 500 variants it takes 77 s. With `kind` ahead of `zone` in `properties`, 1,000 still take 27 s.
- To compare: it takes 0.3 s with `anyOf` for `oneOf`, and 0.5 s if `zone` isn't required.

**3. Merging such a union takes minutes, depending on the order of its fields.**
- Input: `within(1000, enum(2000), ["kind"])`, which is 120 KB and is read in 0.2 s, merged with `{"type":"object","properties":{"kind":{"const":"k1"}}}`.
- Right answer: the one variant that's left, within seconds. This is the ticket's case 8, which allows 10 s, with one optional field added.
- Seen: the right schema after 115 s. With `enum(600)` it takes 40 s, and `intersection` with the settling source first, as README.md advises, takes 34 s.
- To compare: with `kind` ahead of `zone` in each variant's `properties`, it takes 0.4 s.

### For the owner to decide
README.md or NOTES.md names each of these gaps. Each was tried, and could hurt a user.
- **Giving allowed values titles can make a clash slow and too long to read.** `within(20, titled(250), ["kind", "zone"])`, which is 10 KB, against a `zone` of `{"const":"no"}` takes 31 s and prints 5,022 lines. With `enum(250)` it's 0.1 s and 42 lines. A string with 8,000 titled values against one other value takes 39 s and 8,002 lines, where an `enum` is instant and takes 3.
- **A clash can number alternatives differently from the document.** Take `{"type":["string","integer"],"oneOf":[{"const":"auto"},{"type":"integer","minimum":1}]}` against `{"type":"integer","maximum":0}`. It says that "auto" is alternative 2 of 2, and "at least 1" is alternative 1. If a keyword beside the `oneOf` rules out the first of three, the second is "1 of 2". So a user may edit the wrong one.
- **A union that can be read quickly may not merge quickly.** 10,000 tagged records take 4 s to merge with a source that picks one, and 50,000 were stopped at 60 s.
- **Some common `oneOf`s still have to be edited by hand** (the open question in NOTES.md). These are refused: a union with a `discriminator` whose tag isn't required, "exactly one of a and b", a list of texts or a list of numbers, and alternatives that differ only in `format`. So is a field's union whose tag is required only by another part of the outer record's schema, though no valid value could match two alternatives.
- **What's read may not read back once it's written.** 150 nested `"type":["array","null"]` are read and written, but the written document is refused as too deep.

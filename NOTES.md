# Notes

## Open questions
None.

## Rules that must always hold
1. The merged schema accepts a value exactly when every one of my schemas does, whether they were built or read, and however large their steps and bounds are.
2. I'm told of a contradiction exactly when no value could satisfy all of my schemas.
3. Nothing impossible is left in the merged schema. An impossible alternative is gone, an impossible optional field is forbidden, and an impossible required field makes its whole record impossible.
4. The constraints that I'm shown really clash, each plays a part, and each is in the schema that it's blamed on, at the place that's named. Taken just as they're printed, the lines clash too, and each is true of its source.
5. A required field that's impossible by the rules outside all alternatives gets its own clash, which names no alternative, whatever unions stand beside it. There's one exception. A union that's left with one alternative counts as that alternative's rules. So if a required field can't be a record at all, and that alternative makes a required field inside it impossible, I'm only given the inner clash, and the outer one shows once that's mended.
6. Among this package's values, a document that's read accepts just what JSON Schema 2020-12 says. No rule of mine is dropped or guessed at.
7. Keeping a document's rules for a clash never gets it refused, changes what it accepts, or makes it noticeably slower to read and merge.
8. Whatever was read, or merged from what was read, can be written. A written document accepts just the values that its schema does, and within the limits it reads back as a schema that does too.
9. No text makes reading a document or a value panic.

## Other rules

### The merged schema
- Merging no sources gives `:anything`.
- Fields and alternatives follow the order of the sources, except that the alternatives which are allowed values come last, as one.
- Allowed values follow the order of the sources too, but a source with several alternatives can reorder another's. `{"enum":["auto",1,2,4]}` merged with `{"type":["integer","string"]}` gives 1, 2, 4, "auto".
- The merged schema isn't canonical. Alternatives that only overlap or touch, such as 1 to 5 and 6 to 9, stay apart. A covered one may stay if covering it takes several of the other's inner alternatives or allowed values, as with a field of 1 to 2 beside one that allows 1, 2 and 3.
- A range with one number left becomes that allowed value. So do two numbers whose step is too large for an Int.
- A list whose items are impossible becomes the empty list, unless it needs an item.
- A field that any source names stays named, even if its rule is the same as the one for other fields.

### Clashes
- An explanation never gives up, however long it takes.
- A clash may not be the shortest one. Before it prefers the earlier source, it does without the alternatives of documents if it can, unless a document is nothing but one choice.
- A place in the value gets one clash at a time, so mending it may reveal another. The same goes for fields inside a list or an alternative, which share one clash. A field that's impossible outside all alternatives gets a clash after those of its own fields, if theirs all name a document's alternative.
- A clash numbers a union's alternatives without those that the rules beside it leave no value for, unless the document's rules for that value conflict. It quotes unions as what they come to together if they rule out each other's alternatives, or offer fewer than two records.
- Where an inclusive and an exclusive bound are on the same side, a clash quotes the tighter one.

### Printed words
- Where a clash spells out that a place must be a record or a list, it does so once for each source that implies it.
- The note on `*` comes once, at the end of the constraint, in a clash or by itself. Where the constraint quotes what several of a document's rules come to, a name beside any of them counts as beside it.
- Sources that have the same name are told apart by `source_index`, but not in printed words.
- A source's name is quoted if it's empty, has `: ` in it or needs an escape. Line breaks, control characters and marks of direction in any name or allowed text are written as escapes.

### Reading and writing
- The top schema is 1 deep. `true`, `false`, a schema that has a `$ref` and the definition that it leads to each count as one schema, and as one level.
- A value's levels are its nested lists and records, so 200 lists around a number are read.
- An ignored keyword may hold any JSON, and definitions below the top are ignored too. But no JSON can be nested over 10,000 levels, and a text has to be under 1 GiB. Those are the JSON parser's limits.
- An empty `type`, `anyOf`, `oneOf` or `allOf` is malformed, and so is a repeat in `type` or `required`. An empty `enum` accepts nothing.
- Half of a surrogate pair, such as `"\ud800"`, is refused in a rule or a value, since no text here can hold it. If the JSON has such a half anywhere, U+FFFD is refused in those places too, as the parser doesn't tell them apart.
- A place with two faults, such as a fraction in a `minimum` that has no `type`, is one problem that gives both reasons.
- A bad item of `type`, `enum` or `required` is refused at that item, and a loop of references at the `$ref` that closes it, counting from the top. Nothing is looked at inside a keyword that isn't read.
- A bound that leaves no value of its type, such as an `exclusiveMinimum` of 2^63 - 1 or a `minLength` over 2^56, is read as forbidding that type, and a clash says "forbidden". A `maxLength` or `maxItems` over 2^56 leaves that side open.
- A record that's read has its `properties` in order, and then its other required names.
- Where `anyOf` and `oneOf` stand side by side, the combined alternatives follow the order of `anyOf` first.
- Writing doesn't simplify, so a step that no keyword can say fails even where no value could reach it. The first such step is named.
- A written document's indentation stops growing after 32 levels of JSON.

### Overlaps in a oneOf
- An overlap is refused even if no value could reach that field or item, an outer `anyOf` would accept the value anyway, or a schema here could say what it means, as with one alternative that requires `a` and one that requires `b`.
- What a record or a list further out says of the value elsewhere doesn't keep alternatives apart, just as its `type` wouldn't count.
- An overlap is one problem, at the `oneOf`. It names the first alternative that overlaps an earlier one, and the first such earlier one.
- A definition has to be free of overlaps at every reference. If it overlaps in different pairs at two of them, that's still one problem, which names one pair.
- In looking for overlaps, a schema that has a problem of its own counts as accepting nothing, so mending it may reveal one. Any other `oneOf` counts as an `anyOf`.

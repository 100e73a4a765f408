# Notes

## Open questions
None.

## Rules that must always hold
1. The merged schema accepts a value exactly when every one of my schemas does.
2. I'm told of a contradiction exactly when no value could satisfy all of my schemas.
3. Nothing impossible is left in the merged schema. An impossible alternative is gone, an impossible optional field is forbidden, and an impossible required field makes its whole record impossible.
4. Whole-number steps and bounds are combined exactly, however large they are.
5. The constraints that I'm shown really clash, and each is in the schema that it's blamed on, at the place that's named. Taken just as they're printed, the lines clash too, and each is true of its source.
6. I'm never shown a constraint that plays no part in the clash.
7. Among this package's values, a document that's read accepts just what JSON Schema 2020-12 says. No rule of mine is dropped or guessed at.
8. A written document accepts just the values that its schema does, and within the limits it reads back as a schema that does too.
9. Rules 1 to 6 hold for schemas that were read, and whatever was read, or merged from what was read, can be written.
10. No text makes reading a document or a value panic.
11. A union beside a required field never hides that field's clash, with one exception. A union that's left with one alternative counts as that alternative's rules. So if a required field can't be a record at all, and that alternative makes a required field inside it impossible, I'm only given the inner clash, and the outer one shows once that's mended.
12. Keeping a document's rules for a clash never gets it refused, changes what it accepts, or makes it noticeably slower to read and merge.

## Other rules
- Numbers are whole, and have 64 bits with a sign. A fraction has to be given in a smaller unit, such as cents or millicores.
- A step counts from 0 whatever the minimum is, unless the schema gives an offset.
- An explanation never gives up, however long it takes.
- Schemas that are built in code are trusted.
- Merging no sources gives `:anything`.
- The merged schema is simplified, but isn't canonical. Fields and alternatives follow the order of the sources, except that the alternatives which are allowed values come last, as one. Allowed values follow the order of the sources too, but a source with several alternatives can reorder another's: `{"enum":["auto",1,2,4]}` merged with `{"type":["integer","string"]}` gives 1, 2, 4, "auto". Alternatives that only overlap or touch, such as 1 to 5 and 6 to 9, stay apart.
- A range with one number left becomes that allowed value. So do two numbers whose step is too large for an Int.
- A side of a range that no source bounds stays open.
- A list whose items are impossible becomes the empty list, unless it needs an item.
- A field that any source names stays named in the merged record, even if its rule is the same as the one for other fields.
- A clash has no constraint to spare, but may not be the shortest one. Where there's a choice, the earlier source is blamed. But first, a clash does without the alternatives of documents if it can, unless a document is nothing but one choice.
- A printed clash says that a place must be a record or a list once for each source that implies it, and only if another of its constraints may want something else there.
- Sources that have the same name are told apart by `source_index`, but not in printed words.
- In printed words, a source's name is quoted if it's empty, has `: ` in it or needs an escape. Line breaks, control characters and marks of direction in any name or allowed text are written as escapes.
- A place in the value gets one clash at a time, so mending it may reveal another. The same goes for fields inside a list or an alternative, which share one clash. A field that's impossible outside all alternatives gets a clash after those of its own fields, if theirs all name a document's alternative.

### JSON
- A document of an older draft is read as 2020-12, whatever its `$schema` says.
- Ignored keywords, such as `format` and `default`, are missing from what's written.
- The top schema is 1 deep. `true`, `false`, a schema that has a `$ref` and the definition that it leads to each count as one schema, and as one level.
- A document within the limits may be refused for the memory that it needs.
- A value's levels are its nested lists and records, so 200 lists around a number are read.
- A place with two faults, such as a fraction in a `minimum` that has no `type`, is one problem that gives both reasons.
- A bad item of `type`, `enum` or `required` is refused at that item. Nothing is looked at inside a keyword that isn't read.
- A loop of references is refused at the `$ref` that closes it, counting from the top.
- An empty `type`, `anyOf`, `oneOf` or `allOf` is malformed, and so is a repeat in `type` or `required`. An empty `enum` accepts nothing.
- An ignored keyword may hold any JSON. Definitions below the top can't be used, so they're ignored too.
- Even where it's ignored, JSON can't be nested over 10,000 levels, and a text has to be under 1 GiB. Those are the JSON parser's limits.
- Half of a surrogate pair, such as `"\ud800"`, is refused in a rule or a value, since no text here can hold it. If the JSON has such a half anywhere, U+FFFD is refused in those places too, as the parser doesn't tell them apart.
- Where an inclusive and an exclusive bound are on the same side, a clash quotes the tighter one.
- A bound that leaves no value of its type, such as an `exclusiveMinimum` of 2^63 - 1 or a `minLength` over 2^56, is read as forbidding that type. A `maxLength` or `maxItems` over 2^56 leaves that side open.
- A clash numbers a union's alternatives without those that the rules beside it leave no value for, unless the document's rules for that value conflict. It quotes unions as what they come to together if they rule out each other's alternatives, or offer fewer than two records.
- Values that have titles take a line each in a clash, so thousands of them take many seconds. If another rule of the document is about the same value, they're quoted as one list of allowed values.
- A printed constraint that has a `*` ends, once, with "(* is any field that isn't named beside this rule)", in a clash or by itself. Where it quotes what several of a document's rules come to, a name beside any of them counts.
- A record that's read has its `properties` in order, and then its other required names.
- Writing doesn't simplify, so a step that no keyword can say fails even where no value could reach it. The first such step is named.
- A written document's indentation stops growing after 32 levels of JSON.

### oneOf
- A `oneOf` whose alternatives overlap is refused even where a schema here could say what it means, as with one alternative that requires `a` and one that requires `b`.
- Whether alternatives overlap is judged among the values that the rules around them allow: the keywords beside the `oneOf`, and all those of the schemas that include it for the same value. What a record or a list further out says of that value elsewhere doesn't count, just as its `type` wouldn't.
- An overlap is refused even if no value could reach that field or item, or an outer `anyOf` would accept the value anyway.
- An overlap is one problem, at the `oneOf`. It names the first alternative that overlaps an earlier one, and the first such earlier one. A definition has to be free of overlaps at every reference.
- In looking for overlaps, a schema that has a problem of its own counts as accepting nothing, so mending it may reveal one. Any other `oneOf` counts as an `anyOf`.
- Where `anyOf` and `oneOf` stand side by side, the combined alternatives follow the order of `anyOf` first.

# Notes

## Open questions
- **Are fractions needed?** SPEC.md only speaks of whole numbers, so those are the only numbers here, and they have 64 bits. A fraction has to be given in a smaller unit, such as cents or millicores.
- **Where does a step count from?** From 0, so a step of 5 means the multiples of 5 whatever the minimum is. A schema can give an offset to count from instead.
- **Is there a schema format to read?** SPEC.md names none, so schemas are built in code.
- **May an explanation give up?** It never does, so with hundreds of alternatives, or many sources' choices inside a list, it can take minutes or more (README.md, Speed). No method is quick for every input. A limit on the work would end that, but the clash might then show a constraint that plays no part, against rule 6.
- **Will schemas come from strangers?** The package assumes not. `record` panics on a name that's given twice, and `example` runs out of memory on a huge minimum length. Both could fail instead, and then every caller would have to handle that.

## Rules that must always hold
1. The merged schema accepts a value exactly when every one of my schemas does.
2. I'm told of a contradiction exactly when no value could satisfy all of my schemas.
3. Nothing impossible is left in the merged schema. An impossible alternative is gone, an impossible optional field is forbidden, and an impossible required field makes its whole record impossible.
4. Whole-number steps and bounds are combined exactly, however large they are.
5. The constraints that I'm shown really clash, and each is in the schema that it's blamed on, at the place that's named.
6. I'm never shown a constraint that plays no part in the clash.

## Other rules
- Merging no sources gives `:anything`.
- The merged schema is simplified, but isn't canonical. Fields, alternatives and allowed values follow the order of the sources, except that the alternatives which are allowed values come last, as one. Alternatives that only overlap or touch, such as 1 to 5 and 6 to 9, stay apart.
- A range with one number left becomes that allowed value. So do two numbers whose step is too large for an Int.
- A side of a range that no source bounds stays open.
- A list whose items are impossible becomes the empty list, unless it needs an item.
- A field that any source names stays named in the merged record, even if its rule is the same as the one for other fields.
- A clash has no constraint to spare, but may not be the shortest one. Where there's a choice, the earlier source is blamed.
- A printed clash says that a place must be a record or a list once for each source that implies it, and only if another of its constraints may want something else there.
- Sources that have the same name are told apart by `source_index`, but not in printed words.
- In printed words, a source's name is quoted if it's empty, has `: ` in it or needs an escape. Line breaks, control characters and marks of direction in any name or allowed text are written as escapes.
- A place in the value gets one clash at a time, so mending it may reveal another. The same goes for fields inside a list or an alternative, which share one clash.

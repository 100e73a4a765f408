// Builds long JSON texts. The scripts in test/ use these too, which is why this isn't a .tests
// file.

// Joins `count` items with commas. Each # in `item` becomes the item's position.
pub fn many(count: Size, item: Str) -> Text {
  List.filled_by(count, at => item.replace("#", "{at}")).join(",")
}

// The same, for an item that stays as it is.
pub fn copies(count: Size, item: Str) -> Text { List.filled(count, item).join(",") }

pub fn reference_to(index: Int) -> Text { `{"$ref":"#/$defs/` + "{index}\"}" }

// The definitions are named by their positions.
pub fn with_definitions(keywords: Str, definitions: [Text]) -> Text {
  entries = List.filled_by(definitions.size, at => "\"{at}\":{definitions[at]}")
  "\{{keywords},\"$defs\":\{{entries.join(",")}}}"
}

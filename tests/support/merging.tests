// Names schemas as sources, and merges them to see why they clash.

import intersect { Clash, Contradiction, Schema, Source, merge, read_schema }

pub fn named(schemas: [(Str, Schema)]) -> List<Source> {
  schemas.map(((name, schema)) => Source { name, schema })
}

pub fn read_named(documents: [(Str, Str)]) -> List<Source> {
  documents.map(((name, document)) => Source { name, schema: read_schema(document) })
}

// The sources are named by their positions.
fn numbered(schemas: [Schema]) -> List<Source> {
  List.filled_by(schemas.size, at => Source { name: "{at}", schema: schemas[at] })
}

pub fn read_numbered(documents: [Str]) -> List<Source> {
  numbered(documents.map(document => read_schema(document)))
}

fn any_contradiction(sources: [Source]) -> Contradiction? {
  _ = merge(sources) catch contradiction { return contradiction }
  none
}

pub fn contradiction_of(sources: [Source]) -> Contradiction {
  any_contradiction(sources) else panic("expected a contradiction")
}

pub fn explanation_of(sources: [Source]) -> Text { "{contradiction_of(sources)}" }

// Returns no clashes if the schemas merge.
pub fn clashes_of(schemas: [Schema]) -> List<Clash> {
  any_contradiction(numbered(schemas))?.clashes else []
}

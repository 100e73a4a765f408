#!/bin/sh
# Adds this package to a fresh program that has `must only panic explicitly`, and proves that
# program. The package's own proofs don't show what an importer is asked to prove.
# Run it from the project's top. With nothing cached, `stet add` takes a couple of minutes.
set -eu

package=$PWD
folder=$(mktemp -d)
trap 'rm -rf "$folder"' EXIT

stet new "$folder/app" tool empty
cd "$folder/app"
stet add "$package" acme/intersect

cat > src/main.stet <<'END'
must only panic explicitly

import acme/intersect { Source, example, merge, record, whole }

fn main() {
  merged = merge([
    Source { name: "platform", schema: record([("memory", :required(whole(min: 128, step: 64)))]) },
  ]) catch contradiction {
    Console.print("{contradiction}")
    return
  }

  Console.print("{merged}")
  if example(merged) is some(value) { Console.print("{merged.accepts(value)}") }
}
END

# Every other call, on arguments that nothing is known about.
cat > src/calls.stet <<'END'
must only panic explicitly

import acme/intersect { Field, Schema, Step, Value }

pub fn accepts(schemas: [Schema], value: Value) -> Bool {
  intersect.simplify(intersect.intersection(schemas)).accepts(value)
}

pub fn rewrite(document: Str, value: Str) -> Text {
  schema = intersect.read_schema(document)
  if schema.accepts(intersect.read_value(value)) { intersect.write_schema(schema) } else { "" }
}

pub fn build(size: Size, step: Step, number: Int, word: Str, fields: Map<Text, Field>) -> Schema {
  intersect.list(:any_of([
    intersect.null(),
    intersect.boolean(),
    intersect.whole(number, number, step, number),
    intersect.text(size, size),
    intersect.one_of_texts([word]),
    intersect.one_of_wholes([number]),
    intersect.record(fields.map((name, field) => (name[..], field))),
  ]))
}
END
stet prove

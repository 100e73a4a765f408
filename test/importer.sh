#!/bin/sh
# Adds this package to a fresh program that has `must only panic explicitly`, and proves that
# program. The package's own proofs don't show what an importer is asked to prove.
set -eu

package=$PWD
folder=$(mktemp -d)
trap 'rm -rf "$folder"' EXIT

stet new "$folder/app" tool empty
cd "$folder/app"
stet add "$package" acme/intersect

cat > src/main.stet <<'END'
must only panic explicitly

import acme/intersect { Source, example, merge, record, whole }

fn main() {
  merged = merge([
    Source { name: "platform", schema: record([("memory", :required(whole(min: 128, step: 64)))]) },
  ]) catch contradiction {
    Console.print("{contradiction}")
    return
  }

  Console.print("{merged}")
  if example(merged) is some(value) { Console.print("{merged.accepts(value)}") }
}
END

# Every other call, on arguments that nothing is known about.
cat > src/calls.stet <<'END'
must only panic explicitly

import acme/intersect { Field, Schema, Step, Value }

pub fn accepts(schemas: [Schema], value: Value) -> Bool {
  intersect.simplify(intersect.intersection(schemas)).accepts(value)
}

pub fn build(size: Size, step: Step, number: Int, word: Str, fields: Map<Text, Field>) -> Schema {
  intersect.list(:any_of([
    intersect.null(),
    intersect.boolean(),
    intersect.whole(number, number, step, number),
    intersect.text(size, size),
    intersect.one_of_texts([word]),
    intersect.one_of_wholes([number]),
    intersect.record(fields.map((name, field) => (name[..], field))),
  ]))
}
END
stet prove

# Each importer would have to prove one of these again, along with the claims that it rests on.
cd "$package"
if grep -n '^ *proved require' intersect.stet src/*.stet; then
  echo "make that claim conditional, in place of the proved require"
  exit 1
fi

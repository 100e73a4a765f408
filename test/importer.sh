#!/bin/sh
# Adds this package to a fresh program that has `must only panic explicitly`, and proves that
# program. The package's own proofs don't show what an importer is asked to prove.
set -eu

package=$PWD
folder=$(mktemp -d)
trap 'rm -rf "$folder"' EXIT

stet new "$folder/app" tool empty
cd "$folder/app"
stet add "$package" acme/intersect

cat > src/main.stet <<'END'
must only panic explicitly

import acme/intersect { Source, example, merge, record, whole }

fn main() {
  merged = merge([
    Source { name: "platform", schema: record([("memory", :required(whole(min: 128, step: 64)))]) },
  ]) catch contradiction {
    Console.print("{contradiction}")
    return
  }

  Console.print("{merged}")
  if example(merged) is some(value) { Console.print("{merged.accepts(value)}") }
}
END
stet prove

// A service's settings have to satisfy its platform, a company policy and its team's own rules.

import intersect { Schema, Source, Step, merge, one_of_texts, record, text, whole }

fn platform() -> Source {
  storage: Schema = :any_of([
    record([("kind", :required(one_of_texts(["local"])))]),
    record([("kind", :required(one_of_texts(["network"]))), ("gb", :required(whole(10, 4000)))]),
  ])

  schema = record([
    ("memory_mb", :required(whole(min: 128, max: 8192, step: 64))),
    ("replicas", :required(whole(min: 1, max: 20))),
    ("region", :required(one_of_texts(["us-east", "eu-west", "eu-north"]))),
    ("debug_port", :optional(whole(min: 1024, max: 65535))),
    ("storage", :optional(storage)),
  ])

  Source { name: "platform", schema }
}

fn policy() -> Source {
  schema = record([
    ("memory_mb", :optional(whole(max: 2000))),
    ("replicas", :optional(whole(min: 2))),
    ("region", :optional(one_of_texts(["eu-west", "eu-north", "eu-south"]))),
    ("debug_port", :optional(whole(max: 1023))),
    ("storage", :optional(record([("kind", :required(one_of_texts(["network"])))]))),
    ("owner", :required(text(min_length: 1))),
  ])

  Source { name: "policy", schema }
}

fn team(name: Str, memory_step: Step, max_replicas: Int) -> Source {
  schema = record([
    ("memory_mb", :optional(whole(step: memory_step))),
    ("replicas", :optional(whole(max: max_replicas, step: 2, offset: 1))),
  ])

  Source { name, schema }
}

fn report(own: Source) {
  Console.print("Rules for {own.name}:")
  merged = merge([platform(), policy(), own]) catch contradiction {
    Console.print("{contradiction}")
    return
  }

  Console.print("{merged}")
}

fn main() {
  report(team("search", memory_step: 96, max_replicas: 8))
  report(team("billing", memory_step: 500, max_replicas: 2))
}

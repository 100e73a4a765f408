// Puts constraints back together as schemas, so that merging can tell whether they clash.

part proofs/rebuild

import ./constraints { Constraint, PathPart, Rule }
import ./lengths { Lengths }
import ./meaning {
  go_together, meets, meets_all, meets_alternative, meets_among_fewer, obeys, requires_field,
}
import ./meet { intersection }
import ./proofs/layout { all_go_together, cut_out, is_laid_out, starts_alike }
import ./schemas {
  Field, ListSchema, RecordSchema, Schema, all_allow, allows, field_allows, record_allows,
}
import ./values { Value }
import ./wholes { Wholes }

// Returns schemas that together accept the values that meet the constraints. A source's have to be
// together, in the order that `constraints_of` gave them. If they're all inside one field, `depth`
// levels down, pass that to get the schemas of just that field.
pub fn schemas_of(constraints: [Constraint], depth: Size = 0) -> List<Schema> {
  spec is_ready = is_laid_out(constraints) and starts_alike(constraints, depth)

  claim if is_ready {
    every value: Value {
      all_allow(result, value) == meets_all(constraints, depth, value)
    }
  }

  shares = constraints.chunks_by(each => each.source_index)
  proof if is_ready {
    split_by_source(constraints)
    prove every share in shares { asks_the_same(constraints, share, depth) } by {
      whole_part(constraints, share, depth)
    }
  }

  shares.flat_map(share => parts_of(share, depth))
}

fn rebuild(constraints: [Constraint], depth: Size) -> Schema {
  claim if is_laid_out(constraints) and all_go_together(constraints, depth) {
    every value: Value {
      allows(result, value) == meets_all(constraints, depth, value)
    }
  }

  // The caller simplifies the whole schema, which is too slow to repeat at each level.
  var parts = parts_of(constraints, depth)
  if parts.size == 1 { parts.remove(0) } else { intersection(parts) }
}

// The constraints are from one source, and their paths agree up to `depth`. A choice is left apart
// from the rules beside it, so that its alternatives can be tried one at a time.
fn parts_of(constraints: [Constraint], depth: Size) -> List<Schema> {
  spec is_ready = is_laid_out(constraints) and all_go_together(constraints, depth)

  claim if is_ready {
    every value: Value {
      all_allow(result, value) == meets_all(constraints, depth, value)
    }
  }

  groups = constraints.chunks_by(each => each.path.get(depth))
  proof if is_ready { split_by_level(constraints, depth) }

  var draft = Draft {}
  for at, group in groups {
    invariant if is_ready { draft.follows_from(constraints, depth) }
    invariant every done in groups[..at] {
      every each in done {
        if is_ready { draft.accounts_for(each, constraints, depth) }
      }
    }

    // allow(may-not-terminate): `depth` grows, and never passes the size of a path.
    draft.add(group, depth, proof_only(constraints))
  }

  proof if is_ready { finished_draft(draft, constraints, depth) }
  draft.finish()
}

// What's known so far of one place in a schema. `parts` has all but its fields and alternatives.
type Draft {
  parts: List<Schema> = [],
  fields: Map<Text, Field> = Map(),
  others: Others? = none,
  branches: List<Schema> = [],
}

data Others { named: List<Text>, schema: Schema }

// The group's paths all go the same way at `depth`, or all end there.
fn Draft.add(edit self, group: [Constraint], depth: Size, all: ProofOnly<List<Constraint>>) {
  spec is_ready = is_laid_out(all)
    and all_go_together(all, depth)
    and is_group_of(all, depth, group)
    and (old self).follows_from(all, depth)

  require group.size > 0
  claim if is_ready { @follows_from(all, depth) }
  claim every each in all {
    if is_ready and (group.has(each) or (old self).accounts_for(each, all, depth)) {
      @accounts_for(each, all, depth)
    }
  }

  level = group[0].path.get(depth) else {
    @parts += group.map(each => schema_of_rule(each.rule))
    return
  }

  inner = rebuild(group, depth + 1)
  proof if is_ready {
    whole_part(all, group, depth + 1)
    prove every value: Value {
      allows(inner, value) == meets_inside(all, depth, level, value)
    }
  }

  match level {
    :field(name) => {
      is_required = group.any(each => each.rule is :required and each.path.size == depth + 1)
      @fields[name] = if is_required { :required(inner) } else { :optional(inner) }
    }
    :other_fields(named) => @others = Others { named, schema: inner }
    :items => @parts.push(:list(ListSchema { items: inner, lengths: Lengths {} }))
    :part(_) => @parts.push(inner)
    :alternative(alternative) => {
      @branches.grow_to(alternative.count, :anything)
      @branches[alternative.index] = inner
    }
  }
}

fn Draft.finish(take self) -> List<Schema> {
  claim if fit_together(old @fields, old @others) {
    every value: Value { all_allow(result, value) == (old self).allows(value) }
  }

  Draft { parts, fields, others, branches } = take self

  // The fields come first, since they may settle a choice among the parts.
  var all_parts = List<Schema>()
  if not fields.is_empty() or others is not none {
    all_parts.push(:record(record_of(fields, others)))
  }

  all_parts.append(parts)

  // An alternative with no constraints left accepts anything, so the others don't matter.
  if not branches.is_empty() and not branches.has(:anything) { all_parts.push(:any_of(branches)) }
  all_parts
}

fn record_of(take fields: Map<Text, Field>, take others: Others?) -> RecordSchema {
  claim if fit_together(old fields, old others) {
    every members: Map<Text, Value> {
      record_allows(result, members) == members_allowed(old fields, old others, members)
    }
  }

  Others { named, schema } = take others else return RecordSchema { fields, others: :anything }
  for at, name in named {
    invariant every other: Text {
      fields.has(other) == ((old fields).has(other) or named[..at].has(other))
    }

    invariant every other, field in fields {
      identical(field, (old fields).get(other) else Field.optional(:anything))
    }

    _ = fields.get_or_insert(name, :optional(:anything))
  }

  RecordSchema { fields, others: schema }
}

fn schema_of_rule(rule: Rule) -> Schema {
  claim every value: Value { allows(result, value) == obeys(rule, value) }

  match rule {
    :required => :anything  // That's for the record around the value to enforce.
    :forbidden => :nothing
    :kind(:whole) => :whole(Wholes {})
    :kind(:text) => :text(Lengths {})
    :kind(:list) => any_list(Lengths {})
    :kind(:record) => :record(RecordSchema { fields: Map(), others: :anything })
    :one_of(literals) => :one_of(literals)
    :at_least(min) => :whole(Wholes { min })
    :at_most(max) => :whole(Wholes { max })
    :step(spacing) => :whole(Wholes { step: spacing.step, offset: spacing.offset })
    :min_characters(min) => :text(Lengths { min })
    :max_characters(max) => :text(Lengths { max })
    :min_items(min) => any_list(Lengths { min })
    :max_items(max) => any_list(Lengths { max })
  }
}

fn any_list(range: Lengths) -> Schema { :list(ListSchema { items: :anything, lengths: range }) }

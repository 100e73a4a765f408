// Why a draft comes to mean just what its constraints do.

part of rebuild

// What the draft accepts once it's finished.
spec fn Draft.allows(self, value: Value) -> Bool {
  all_allow(@parts, value)
    and (@branches.is_empty() or any branch in @branches { allows(branch, value) })
    and ((@fields.is_empty() and @others is none)
      or (value is :record(members) and members_allowed(@fields, @others, members)))
}

spec fn members_allowed(
  fields: Map<Text, Field>,
  others: Others?,
  members: Map<Text, Value>,
) -> Bool {
  (every name, field in fields { field_allows(field, members.get(name)) })
    and if others is some(rest) {
      every name, member in members { rest.named.has(name) or allows(rest.schema, member) }
    }
}

// True if all that's in the draft comes from the constraints.
spec fn Draft.follows_from(self, all: [Constraint], depth: Int) -> Bool {
  require depth >= 0

  (every value: Value {
    if meets_all(all, depth, value) { all_allow(@parts, value) }
  })
    and (every name, field in @fields { is_field_of(all, depth, name, field) })
    and (if @others is some(rest) {
      is_inside(all, depth, :other_fields(rest.named), rest.schema)
    })
    and (@branches.is_empty() or any each in all {
      each.path.get(depth) is some(:alternative(choice)) and choice.count == @branches.size
    })
    and every index, branch in @branches {
      every value: Value {
        if meets_alternative(all, depth, index, value) { allows(branch, value) }
      }
    }
}

// True if the draft has taken the constraint in.
spec fn Draft.accounts_for(self, constraint: Constraint, all: [Constraint], depth: Int) -> Bool {
  require depth >= 0

  match constraint.path.get(depth) {
    none | some(:items | :part(_)) => every value: Value {
      if all_allow(@parts, value) { meets(all, constraint, depth, value) }
    }
    some(:field(name)) => @fields.has(name)
    some(:other_fields(_)) => @others is not none
    some(:alternative(choice)) => choice.count == @branches.size and every value: Value {
      if allows(@branches[choice.index], value) {
        meets_alternative(all, depth, choice.index, value)
      }
    }
  }
}

spec fn is_field_of(all: [Constraint], depth: Int, name: Text, field: Field) -> Bool {
  require depth >= 0

  name.size <= Size.max_items()
    and field is :required(schema) | :optional(schema)
    and is_inside(all, depth, :field(name), schema)
    and (field is :required(_)) == any each in all {
      each.path.get(depth) == PathPart.field(name) and requires_field(each, depth)
    }
}

// True if some constraints go by this level, and the schema says just what they do from there on.
spec fn is_inside(all: [Constraint], depth: Int, level: PathPart, schema: Schema) -> Bool {
  require depth >= 0

  (any each in all { each.path.get(depth) == level }) and every value: Value {
    allows(schema, value) == meets_inside(all, depth, level, value)
  }
}

spec fn meets_inside(all: [Constraint], depth: Int, level: PathPart, value: Value) -> Bool {
  require depth >= 0

  every each in all {
    if each.path.get(depth) == level { meets(all, each, depth + 1, value) }
  }
}

spec fn fit_together(fields: Map<Text, Field>, others: Others?) -> Bool {
  if others is some(rest) {
    every name, _ in fields { rest.named.has(name) }
  }
}

proof fn finished_draft(draft: Draft, all: [Constraint], depth: Int) {
  require depth >= 0, is_laid_out(all), all_go_together(all, depth), draft.follows_from(all, depth)
  require every each in all { draft.accounts_for(each, all, depth) }
  claim fit_together(draft.fields, draft.others)
  claim every value: Value {
    if draft.allows(value) { meets_all(all, depth, value) }
  }

  claim every value: Value {
    if meets_all(all, depth, value) { draft.allows(value) }
  }
}

spec fn asks_the_same(all: [Constraint], part: [Constraint], depth: Int) -> Bool {
  require depth >= 0

  every each in part {
    every value: Value {
      meets(part, each, depth, value) == meets(all, each, depth, value)
    }
  }
}

// A part means the same by itself, if it has every constraint that goes together with one of its
// own.
proof fn whole_part(all: [Constraint], part: [Constraint], depth: Int) {
  require depth >= 0, every each in part { all.has(each) }
  require every each in part {
    every other in all {
      if go_together(each, other, depth) { part.has(other) }
    }
  }

  claim asks_the_same(all, part, depth)

  prove every each in part {
    every value: Value {
      meets(part, each, depth, value) == meets(all, each, depth, value)
    }
  } by {
    if meets(all, each, depth, value) { meets_among_fewer(all, part, each, depth, value) }
  }
}

// The group has all the constraints that go one way at `depth`, or else some that end there.
spec fn is_group_of(all: [Constraint], depth: Int, group: [Constraint]) -> Bool {
  group.size > 0
    and is_laid_out(group)
    and (every each in group {
      all.has(each) and each.path.get(depth) == group[0].path.get(depth)
    })
    and if group[0].path.get(depth) is some(level) {
      every each in all {
        if each.path.get(depth) == level { group.has(each) }
      }
    }
}

proof fn split_by_level(all: [Constraint], depth: Int) {
  require depth >= 0, is_laid_out(all), all_go_together(all, depth)

  spec groups = all.chunks_by(each => each.path.get(depth))
  claim every group in groups { is_group_of(all, depth, group) }
  claim every each in all {
    any group in groups { group.has(each) }
  }

  decreases all.size

  if all.size > 0 {
    end = groups[0].size
    cut_out(all, 0, end)
    prove groups == [all[..end]] + all[end..].chunks_by(each => each.path.get(depth))
    prove every at in 0..end { all[at].path.get(depth) == all[0].path.get(depth) }
    prove end == all.size or all[end].path.get(depth) != all[0].path.get(depth)
    prove every at in end..all.size {
      all[0].path.get(depth) is none or all[at].path.get(depth) != all[0].path.get(depth)
    } by {
      prove if all[0].path.get(depth) is not none
          and all[at].path.get(depth) == all[0].path.get(depth) {
        go_together(all[0], all[at], depth + 1)
      }
    }

    split_by_level(all[end..], depth)
    prove every group in all[end..].chunks_by(each => each.path.get(depth)) {
      is_group_of(all, depth, group)
    } by {
      prove is_group_of(all[end..], depth, group)
    }
  }
}

spec fn is_share_of(all: [Constraint], share: [Constraint]) -> Bool {
  share.size > 0
    and is_laid_out(share)
    and (every each in share { all.has(each) and each.source_index == share[0].source_index })
    and every each in all {
      if each.source_index == share[0].source_index { share.has(each) }
    }
}

proof fn split_by_source(all: [Constraint]) {
  require is_laid_out(all)

  spec shares = all.chunks_by(each => each.source_index)
  claim every share in shares { is_share_of(all, share) }
  claim every each in all {
    any share in shares { share.has(each) }
  }

  decreases all.size

  if all.size > 0 {
    end = shares[0].size
    cut_out(all, 0, end)
    prove shares == [all[..end]] + all[end..].chunks_by(each => each.source_index)
    prove end == all.size or all[end].source_index != all[0].source_index
    prove every at in end..all.size { all[at].source_index != all[0].source_index } by {
      prove if all[at].source_index == all[0].source_index { go_together(all[0], all[at], 0) }
    }

    split_by_source(all[end..])
    prove every share in all[end..].chunks_by(each => each.source_index) {
      is_share_of(all, share)
    } by {
      prove is_share_of(all[end..], share)
    }
  }
}

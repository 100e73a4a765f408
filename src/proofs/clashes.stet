// Why a clash that's found inside some required fields is a clash for the whole value.

part of clashes

spec fn are_sound(found: [Clash], sources: [Source]) -> Bool {
  every clash in found { clash.is_true_of(sources) and clash.spares_nothing() }
}

spec fn Piece.is_from(self, sources: [Source]) -> Bool {
  sources.get(@origin.source_index) is some(source)
    and source.name == @origin.source
    and identical(schema_along(source.schema, @origin.path), some(@schema))
    and if record_in(@schema) is some(record) { @named.value == record.fields.keys() }
}

// True if each piece is what a source of its own says about the field that the names lead to.
spec fn are_at(pieces: [Piece], names: [Text], sources: [Source]) -> Bool {
  pieces.all_distinct(piece => piece.origin.source_index) and every piece in pieces {
    piece.is_from(sources)
      and piece.origin.path.size == names.size
      and leads_to(piece.origin.path, names)
  }
}

spec fn accept_nothing(pieces: [Piece]) -> Bool {
  every value: Value {
    any piece in pieces { not allows(piece.schema, value) }
  }
}

spec fn are_suspects(all: [Constraint], names: [Text], sources: [Source]) -> Bool {
  is_laid_out(all)
    and starts_alike(all, names.size)
    and are_within(all, names)
    and are_quoted_from(sources, all)
}

// True if one of the pieces requires the field, and `need` says so.
spec fn is_need_of(pieces: [Piece], name: Text, need: Constraint) -> Bool {
  need.rule is :required and any piece in pieces {
    record_in(piece.schema) is some(record)
      and record.fields.get(name) is some(:required(_))
      and need.source == piece.origin.source
      and need.source_index == piece.origin.source_index
      and need.path == piece.origin.path + [PathPart.field(name)]
  }
}

// True if `need` requires the field `name` at this depth, and the others are all about its value.
spec fn is_one_level_up(need: Constraint, inner: [Constraint], depth: Int, name: Text) -> Bool {
  depth >= 0
    and requires_field(need, depth)
    and is_field(need.path[depth], name)
    and every each in inner {
      each.path.get(depth) is some(level)
        and selects(level, name)
        and not requires_field(each, depth)
    }
}

proof fn clash_one_level_up(need: Constraint, inner: [Constraint], depth: Int, name: Text) {
  require is_one_level_up(need, inner, depth, name), cannot_be_met(inner, depth + 1)
  claim cannot_be_met([need] + inner, depth)

  all = [need] + inner
  fewer_ask_less(all, inner, depth + 1)
}

proof fn needed_one_level_up(need: Constraint, inner: [Constraint], depth: Int, name: Text) {
  require is_one_level_up(need, inner, depth, name), are_needed(inner, depth + 1, 0)
  claim are_needed([need] + inner, depth, 0)

  // Without the need, a record with no fields will do.
  prove is_way_to_meet(:record(RecordSchema { fields: Map(), others: :nothing }), inner, depth)

  prove every at in 1..=inner.size { can_be_met(([need] + inner).without(at), depth) } by {
    fewer = inner.without(at - 1)
    prove every witness: Schema {
      if is_way_to_meet(witness, fewer, depth + 1) { can_be_met([need] + fewer, depth) }
    } by {
      met_one_level_up(need, fewer, depth, name, witness)
    }
  }
}

// A record that has just this field meets them all.
proof fn met_one_level_up(
  need: Constraint,
  inner: [Constraint],
  depth: Int,
  name: Text,
  witness: Schema,
) {
  require is_one_level_up(need, inner, depth, name), is_way_to_meet(witness, inner, depth + 1)
  claim can_be_met([need] + inner, depth)

  all = [need] + inner
  prove every member: Value {
    if allows(witness, member) { meets_all(all, depth + 1, member) }
  } by {
    prove every each in inner { meets(all, each, depth + 1, member) } by {
      meets_among_fewer(inner, all, each, depth + 1, member)
    }
  }

  if need.path[depth] is :field(field_name) {
    fields = one_field(field_name, :required(witness))
    around = Schema.record(RecordSchema { fields, others: :nothing })
    prove every value: Value {
      if allows(around, value) { meets_all(all, depth, value) }
    }
  }
}

// Only proofs call this. It has to be ordinary code, since a spec function can't edit a Map.
fn one_field(name: Text, field: Field) -> Map<Text, Field> {
  var fields = Map<Text, Field>()
  fields[name] = field
  fields
}

// Carries a clash outward, one required field at a time, as far as `depth`.
proof fn trail_clashes(needs: [Constraint], suspects: [Constraint], names: [Text], depth: Int) {
  require require_each(needs, names), are_within(suspects, names), 0 <= depth <= names.size
  require cannot_be_met(suspects, names.size), are_needed(suspects, names.size, 0)
  claim are_needed(needs[depth..] + suspects, depth, 0)
  claim cannot_be_met(needs[depth..] + suspects, depth)
  decreases names.size - depth

  if depth < names.size {
    inner = needs[depth + 1..] + suspects
    trail_clashes(needs, suspects, names, depth + 1)
    clash_one_level_up(needs[depth], inner, depth, names[depth])
    needed_one_level_up(needs[depth], inner, depth, names[depth])
  }
}

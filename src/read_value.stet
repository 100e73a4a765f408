// Reads a value from JSON.

import ./input { Findings, Part }
import ./refusals { Refusal }
import ./room { Room }
import ./values { Literal, Value }

const max_levels = 200

pub fn read_value(source: [u8], max_extra_bytes: Size) -> Value fails Refusal {
  document = input.parse(source, max_depth: max_levels)
  var findings = Findings(source, Room(source, max_extra_bytes))
  value = value_of(Part.top(document), edit findings)
  findings.refuse_if_any()
  value else panic("a value is only missing if it had a problem")
}

// A part that has a problem is left out, so that the rest can still be checked.
fn value_of(part: Part, edit findings: Findings) -> Value? {
  match part.node.value() {
    // allow(may-not-terminate): each call goes one level in, and there are at most `max_levels`.
    :list(_) => :list(part.parts().filter_map(item => value_of(item, edit findings)))
    :object(_) => {
      var members = Map<Text, Value>()
      for member in part.parts() {
        _ = findings.check_text(member.name, member.place)
        members[member.name] = value_of(member, edit findings) else continue
      }

      :record(members)
    }
    else => literal_of(part, edit findings)?.value()
  }
}

// Returns none after adding a problem.
pub fn literal_of(part: Part, edit findings: Findings) -> Literal? {
  match part.node.value() {
    :null => :null
    :bool(flag) => :boolean(flag)
    :number(_) => :whole(try findings.whole(part))
    :text(text) => {
      _ = findings.check_text(text, part.place)
      :text(text)
    }
    :list(_) | :object(_) => {
      findings.add(part.place, "can't be a list or a record")
      none
    }
    :missing | :raw => panic("every part of the text was parsed")
  }
}

// How `constraints_of` lays its constraints out. Putting them back together relies on this.

import ../constraints { Constraint, PathPart }
import ../meaning { go_together }

pub spec fn is_laid_out(all: [Constraint]) -> Bool { are_grouped(all) and are_consistent(all) }

// Constraints that share a source and the start of their paths are next to each other.
spec fn are_grouped(all: [Constraint]) -> Bool {
  every first in 0..all.size {
    every last in first..all.size {
      every depth in 0..=all[first].path.size {
        if go_together(all[first], all[last], depth) {
          every between in first..last { go_together(all[first], all[between], depth) }
        }
      }
    }
  }
}

// Where two paths of a source part, they could both have come from one schema.
spec fn are_consistent(all: [Constraint]) -> Bool {
  every a in all {
    every b in all {
      every depth in 0..min(a.path.size, b.path.size) {
        if go_together(a, b, depth) { fit(a.path[depth], b.path[depth]) }
      }
    }
  }
}

pub spec fn fit(a: PathPart, b: PathPart) -> Bool {
  match (a, b) {
    (:alternative(x), :alternative(y)) => x.count == y.count
    (:other_fields(x), :other_fields(y)) => x == y
    (:field(name), :other_fields(named)) | (:other_fields(named), :field(name)) => named.has(name)
    else => true
  }
}

pub spec fn all_go_together(all: [Constraint], depth: Int) -> Bool {
  every a in all {
    every b in all { go_together(a, b, depth) }
  }
}

// True if each source's paths agree for the first `depth` levels.
pub spec fn starts_alike(all: [Constraint], depth: Int) -> Bool {
  every a in all {
    every b in all {
      if a.source_index == b.source_index { go_together(a, b, depth) }
    }
  }
}

// Joins two parts of one source, whose paths part at `depth`.
pub proof fn joined_parts(first: [Constraint], second: [Constraint], depth: Int) {
  require depth >= 0,
    is_laid_out(first),
    is_laid_out(second),
    all_go_together(first + second, depth)
  require every a in first {
    every b in second {
      if a.path.get(depth) is some(x) and b.path.get(depth) is some(y) { x != y and fit(x, y) }
    }
  }

  claim is_laid_out(first + second)
}

pub proof fn cut_out(all: [Constraint], start: Int, end: Int) {
  require 0 <= start <= end <= all.size, is_laid_out(all)
  claim is_laid_out(all[..start] + all[end..])
  claim is_laid_out(all[start..end])
}

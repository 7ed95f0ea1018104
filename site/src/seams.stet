// A seam is the joint between two panels. Each of them has a line that names the turn there.
// Here `index` is the lobe that comes after the seam.
import ./labels { Label }
import ./tracing { Tracing }

// This is as large as "continued".
const line_size = 28

// The line for the panel after the seam. There's none at the start of the tracing.
pub fn from_line(tracing: Tracing, index: Int) -> Label? {
  claim (result is none) == (index == 0)
  claim if result is some(line) { is_red_if_broken(line, tracing, index) }
  claim if result is some(line) { is_from_line(line.text, tracing, index) }

  if index == 0 { return none }
  edge = tracing.lobes[index - 1].edge.code()
  line_at(tracing, index, match tracing.turn_name_at(index) {
    some(turn) => "from {edge} by {turn}"
    none => "from {edge}"
  })
}

// The line for the panel before the seam. There's none at the end of the tracing.
pub fn next_line(tracing: Tracing, index: Int) -> Label? {
  require index > 0
  claim (result is none) == (index == tracing.lobes.size)
  claim if result is some(line) { is_red_if_broken(line, tracing, index) }
  claim if result is some(line) { is_next_line(line.text, tracing, index) }

  if index == tracing.lobes.size { return none }
  edge = tracing.lobes[index].edge.code()
  line_at(tracing, index, match tracing.turn_name_at(index) {
    some(turn) => "next: {turn} to {edge}"
    none => "next: {edge}"
  })
}

fn line_at(tracing: Tracing, index: Int, text: Str) -> Label {
  Label(if tracing.is_broken_at(index) { :broken_seam } else { :seam }, text, line_size)
}

pub spec fn is_from_line(text: Str, tracing: Tracing, index: Int) -> Bool {
  (before, turn, after) =
    (tracing.lobes[index - 1].edge, tracing.lobes[index].turn, tracing.lobes[index].edge)
  if not turn.joins(before, after) { return text == "from {before.code()} by ✗ {turn.short}" }
  if turn == :step {
    text == "from {before.code()}"
  } else {
    text == "from {before.code()} by {turn.short}"
  }
}

pub spec fn is_next_line(text: Str, tracing: Tracing, index: Int) -> Bool {
  (before, turn, after) =
    (tracing.lobes[index - 1].edge, tracing.lobes[index].turn, tracing.lobes[index].edge)
  if not turn.joins(before, after) { return text == "next: ✗ {turn.short} to {after.code()}" }
  if turn == :step {
    text == "next: {after.code()}"
  } else {
    text == "next: {turn.short} to {after.code()}"
  }
}

// A pupil is warned on both panels of a turn that can't be skated, and of no other.
spec fn is_red_if_broken(line: Label, tracing: Tracing, index: Int) -> Bool {
  (line.role == :broken_seam) == tracing.is_broken_at(index)
}

// A seam is the joint between two panels. Each of them has a line that names the turn there.
// Here `index` is the lobe that comes after the seam.
import ./labels { Label }
import ./tracing { Tracing }

// This is as large as "continued".
const line_size = 28

// The line for the panel after the seam. There's none at the start of the tracing.
pub fn from_line(tracing: Tracing, index: Int) -> Label? {
  if index == 0 { return none }
  edge = tracing.lobes[index - 1].edge.code()
  line_at(tracing, index, match tracing.turn_name_at(index) {
    some(turn) => "from {edge} by {turn}"
    none => "from {edge}"
  })
}

// The line for the panel before the seam. There's none at the end of the tracing.
pub fn next_line(tracing: Tracing, index: Int) -> Label? {
  if index == tracing.lobes.size { return none }
  edge = tracing.lobes[index].edge.code()
  line_at(tracing, index, match tracing.turn_name_at(index) {
    some(turn) => "next: {turn} to {edge}"
    none => "next: {edge}"
  })
}

fn line_at(tracing: Tracing, index: Int, text: Str) -> Label {
  Label(if tracing.is_broken_at(index) { :broken_seam } else { :seam }, text, line_size)
}

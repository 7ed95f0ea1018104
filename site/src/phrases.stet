// Divides a tracing into the coach's phrases, and those into the stretches that fit on one panel.
import ./tracing { Tracing }

// No more steps than this can be read on one panel, so a longer phrase runs on to the next.
pub const most_steps_per_panel = 5

// Any lobes in a row, from `first` up to, but not including, `end`.
pub data Stretch { first: Int, end: Int }

pub fn Stretch.whole(tracing: Tracing) -> Stretch { Stretch { first: 0, end: tracing.lobes.size } }

pub fn Stretch.size(self) -> Int { @end - @first }

pub fn Stretch.has(self, index: Int) -> Bool { @first <= index < @end }

// The steps of each panel. A phrase has one of these, or several if it runs on.
pub fn panel_stretches(tracing: Tracing) -> List<Stretch> {
  // Every step is on exactly one panel, in the order that they're skated.
  claim are_in_line(result, tracing.lobes.size)
  claim every stretch in result { is_as_marked(stretch, tracing) }

  var found = List<Stretch>(), first = 0
  for end in 1..=tracing.lobes.size {
    if end == tracing.lobes.size
        or tracing.begins_phrase_at(end)
        or end - first == most_steps_per_panel {
      found.push(Stretch { first, end })
      first = end
    }
  }

  found
}

// Each stretch begins where the one before it ended, and together they reach `end`.
spec fn are_in_line(stretches: [Stretch], end: Int) -> Bool {
  (stretches.last()?.end else 0) == end and every i, stretch in stretches {
    stretch.first == if i == 0 { 0 } else { stretches[i - 1].end }
  }
}

// A stretch fits its panel, never runs past one of the coach's marks, and only stops short of one
// when its panel is full.
spec fn is_as_marked(stretch: Stretch, tracing: Tracing) -> Bool {
  0 <= stretch.first < stretch.end <= tracing.lobes.size
    and stretch.end - stretch.first <= most_steps_per_panel
    and (every i in stretch.first + 1..stretch.end { not tracing.lobes[i].begins_phrase })
    and (stretch.end == tracing.lobes.size
      or tracing.lobes[stretch.end].begins_phrase
      or stretch.end - stretch.first == most_steps_per_panel)
}

// The phrase that a lobe is in, as the coach marked it, however many panels that runs on to.
pub fn phrase_at(tracing: Tracing, index: Int) -> Stretch {
  require 0 <= index < tracing.lobes.size
  claim result.has(index) and tracing.begins_phrase_at(result.first)
  claim every i in result.first + 1..result.end { not tracing.lobes[i].begins_phrase }
  claim result.end == tracing.lobes.size or tracing.lobes[result.end].begins_phrase

  var first = index, end = index + 1
  while not tracing.begins_phrase_at(first) { first -= 1 }
  while end < tracing.lobes.size and not tracing.begins_phrase_at(end) { end += 1 }
  Stretch { first, end }
}

// This and the methods below are for a panel's stretch, which is all in one phrase.
pub fn Stretch.phrase_name(self, tracing: Tracing) -> Text {
  tracing.lobes[phrase_at(tracing, @first).first].phrase_name.shown()
}

// How many panels the phrase had filled before it ran on to this one.
pub fn Stretch.panels_before(self, tracing: Tracing) -> Int {
  (@first - phrase_at(tracing, @first).first) / most_steps_per_panel
}

// What's counted aloud on each step, such as "1–2", "3" and "4–6".
pub fn Stretch.counts(self, tracing: Tracing) -> List<Text> {
  claim result.size == @end - @first

  var spoken = List<Text>(), done = @counts_before(tracing)
  for lobe in tracing.lobes[@first..@end] {
    spoken.push(if lobe.counts == 1 { "{done + 1}" } else { "{done + 1}–{done + lobe.counts}" })
    done += lobe.counts
  }

  spoken
}

// The count starts again at each of the coach's marks, but not where a phrase only runs on.
pub fn Stretch.counts_before(self, tracing: Tracing) -> Int {
  tracing.lobes[phrase_at(tracing, @first).first..@first].sum(lobe => lobe.counts)
}

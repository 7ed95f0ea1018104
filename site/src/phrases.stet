// Divides a tracing into phrases, each of which gets one panel of the strip.
import ./tracing { Tracing }

// No more steps than this can be read on one panel, so a longer phrase runs on to the next.
pub const most_steps = 5

// The lobes from `first` up to, but not including, `end`.
pub data Phrase { first: Int, end: Int }

pub fn Phrase.whole(tracing: Tracing) -> Phrase { Phrase { first: 0, end: tracing.lobes.size } }

pub fn Phrase.size(self) -> Int { @end - @first }

pub fn Phrase.has(self, index: Int) -> Bool { @first <= index < @end }

pub fn phrases_of(tracing: Tracing) -> List<Phrase> {
  // Every step is on exactly one panel, in the order that they're skated.
  claim are_in_line(result, tracing.lobes.size)
  claim every phrase in result { is_as_marked(phrase, tracing) }

  var found = List<Phrase>(), first = 0
  for end in 1..=tracing.lobes.size {
    if end == tracing.lobes.size or tracing.begins_phrase_at(end) or end - first == most_steps {
      found.push(Phrase { first, end })
      first = end
    }
  }

  found
}

// Each phrase begins where the one before it ended, and together they reach `end`.
spec fn are_in_line(phrases: [Phrase], end: Int) -> Bool {
  (phrases.last()?.end else 0) == end and every i, phrase in phrases {
    phrase.first == if i == 0 { 0 } else { phrases[i - 1].end }
  }
}

// A phrase fits its panel, never runs past one of the coach's marks, and only stops short of one
// when its panel is full.
spec fn is_as_marked(phrase: Phrase, tracing: Tracing) -> Bool {
  0 <= phrase.first < phrase.end <= tracing.lobes.size
    and phrase.end - phrase.first <= most_steps
    and (every i in phrase.first + 1..phrase.end { not tracing.lobes[i].begins_phrase })
    and (phrase.end == tracing.lobes.size
      or tracing.lobes[phrase.end].begins_phrase
      or phrase.end - phrase.first == most_steps)
}

// The phrase that a lobe is in, as the coach marked it, however many panels that runs on to.
pub fn whole_phrase_at(tracing: Tracing, index: Int) -> Phrase {
  require 0 <= index < tracing.lobes.size
  claim result.has(index) and tracing.begins_phrase_at(result.first)
  claim every i in result.first + 1..result.end { not tracing.lobes[i].begins_phrase }
  claim result.end == tracing.lobes.size or tracing.lobes[result.end].begins_phrase

  var first = index, end = index + 1
  while not tracing.begins_phrase_at(first) { first -= 1 }
  while end < tracing.lobes.size and not tracing.begins_phrase_at(end) { end += 1 }
  Phrase { first, end }
}

pub fn Phrase.name(self, tracing: Tracing) -> Text {
  tracing.lobes[whole_phrase_at(tracing, @first).first].phrase_name.shown()
}

// How many panels the phrase had filled before it ran on to this one.
pub fn Phrase.panels_before(self, tracing: Tracing) -> Int {
  (@first - whole_phrase_at(tracing, @first).first) / most_steps
}

// What's counted aloud on each step, such as "1–2", "3" and "4–6".
pub fn Phrase.counts(self, tracing: Tracing) -> List<Text> {
  claim result.size == @end - @first

  var spoken = List<Text>(), done = @counts_before(tracing)
  for lobe in tracing.lobes[@first..@end] {
    spoken.push(if lobe.counts == 1 { "{done + 1}" } else { "{done + 1}–{done + lobe.counts}" })
    done += lobe.counts
  }

  spoken
}

// The count starts again at each of the coach's marks, but not where a phrase only runs on.
pub fn Phrase.counts_before(self, tracing: Tracing) -> Int {
  tracing.lobes[whole_phrase_at(tracing, @first).first..@first].sum(lobe => lobe.counts)
}

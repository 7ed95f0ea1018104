// What a coach should know before she prints.
import ./arc { arc_of }
import ./boards { is_on_ice }
import ./cover { cover_numbers }
import ./faces { phrase_panel }
import ./labels { any_overlap, first_overlap }
import ./panel { Panel }
import ./phrases { panel_stretches }
import ./point { normal_angle }
import ./sequence { Sequence }
import ./tracing { Tracing, Writing }
import ./words { Words }

// Diagrams often have corners at their turns, but nobody can skate one of more degrees than this.
const sharpest_corner = 120.0

// `index` is the lobe to look at.
pub data Finding { index: Int, text: Text }

pub fn faults(drawn: Tracing) -> List<Finding> {
  drawn.broken_turns().map(index => {
    lobe = drawn.lobes[index]
    Finding { index, text: lobe.turn.objection(drawn.lobes[index - 1].edge, lobe.edge) }
  })
}

// These are worth a look, but the card may still be just what she wants.
pub fn cautions(sequence: Sequence) -> List<Finding> {
  var found = List<Finding>()
  for index in 0..sequence.tracing.lobes.size {
    if not arc_of(sequence.tracing, index).points(32).all(is_on_ice) {
      found.push(Finding { index, text: "This lobe runs into the boards." })
    }

    if index > 0 and corner_at(sequence.tracing, index) > sharpest_corner {
      found.push(Finding { index, text: "This lobe doubles back on the one before." })
    }
  }

  all = panel_stretches(sequence.tracing)
  if first_overlap(cover_numbers(sequence.tracing, all).placed) is some(at) {
    found.push(Finding {
      index: all[at].first,
      text: "Numbers overlap on the cover. Try fewer phrases.",
    })
  }

  for at, stretch in all {
    trouble = crowding_of(phrase_panel(sequence, stretch, at + 1)) else continue
    text = "{trouble} on panel {at + 1}. Try a shorter phrase."
    found.push(Finding { index: stretch.first, text })
  }

  found
}

fn crowding_of(shown: Panel) -> Text? {
  if any_overlap(shown.labels) { return "Labels overlap" }
  if not shown.art.leaders.is_empty() { return "A label has no room beside its step" }
  none
}

fn corner_at(drawn: Tracing, index: Int) -> F64 {
  normal_angle(arc_of(drawn, index).heading(0.0) - arc_of(drawn, index - 1).heading(1.0)).abs()
}

pub data Rewording { index: Int, writing: Writing, words: Words }

// The words that mirroring has changed, for the coach to read over, and those that she has ticked.
pub fn rewordings(drawn: Tracing) -> List<Rewording> {
  // Nothing reads differently from what she typed, or is ticked, unless it's listed.
  claim every index, lobe in drawn.lobes {
    is_disclosed(Rewording { index, writing: :reminder, words: lobe.reminder }, result)
  }

  claim every index, lobe in drawn.lobes {
    if index == 0 or lobe.begins_phrase {
      is_disclosed(Rewording { index, writing: :phrase_name, words: lobe.phrase_name }, result)
    }
  }

  var found = List<Rewording>()
  for index, lobe in drawn.lobes {
    // A step that no longer begins a phrase keeps its name, but that isn't shown anywhere.
    if drawn.begins_phrase_at(index) and needs_reading(lobe.phrase_name) {
      found.push(Rewording { index, writing: :phrase_name, words: lobe.phrase_name })
    }

    if needs_reading(lobe.reminder) {
      found.push(Rewording { index, writing: :reminder, words: lobe.reminder })
    }
  }

  found
}

fn needs_reading(written: Words) -> Bool { written.is_kept or written.shown() != written.typed }

spec fn is_disclosed(one: Rewording, listed: [Rewording]) -> Bool {
  listed.has(one) or (one.words.shown() == one.words.typed and not one.words.is_kept)
}

import ./faces { phrase_panel }
import ./helpers { chained, flowing, hook }
import ./labels { any_overlap }
import ./panel { Panel }
import ./phrases { phrases_of }
import ./pupil { ink_of }
import ./rink { Spot }
import ./samples
import ./sequence { Sequence }
import ./tracing { Lobe }
import ./words { Words }

fn lines_on(shown: Panel) -> List<Label> {
  shown.labels.filter(label => label.role is :seam | :broken_seam)
}

// Five reminders leave a drawing the least room.
fn with_reminders(drawn: Tracing) -> Tracing {
  chained(drawn.start, drawn.lobes.map(lobe => Lobe { ..lobe, reminder: Words("bend") }))
}

fn expect_clear_lines(drawn: Tracing) {
  all = phrases_of(drawn)
  for at, phrase in all {
    shown = phrase_panel(Sequence { tracing: drawn }, phrase, at + 1)
    (arrow, entry) = shown.art.way_in else panic("there's no way in")
    ink = shown.art.strokes.flat_map(ink_of)
    expect lines_on(shown).size == if at + 1 < all.size { 1 } else { 0 }
    for line in lines_on(shown) {
      // It's as large as "continued", and hasn't been squeezed.
      frame = line.frame
      expect frame.height == 28 and frame.width == 14 * line.text.char_count()
      expect shown.labels.count(label => label.frame.overlaps(frame)) == 1
      expect shown.art.rules.all(y => y < frame.top or frame.bottom() < y)

      // A stroke is 6 wide.
      expect ink.all(point => frame.nearest_to(point).distance_to(point) > 4.0)
      expect not frame.overlaps(Frame.spanning([arrow, entry], 17.0))
      expect shown.art.rules[0] < frame.top < shown.art.rules[0] + 10
    }
  }
}

test "on every sample, the lines are clear of the tracing, the arrow and other lettering" {
  for sample in samples.all() {
    for drawn in [sample.tracing, sample.tracing.mirrored()] { expect_clear_lines(drawn) }
  }
}

test "on any panel, the lines are clear of the tracing, the arrow and other lettering" (
  seed: u32,
  start: Spot,
  lobes: [Lobe; 7],
) {
  for drawn in [flowing(seed, 12), with_reminders(flowing(seed, 12)), chained(start, lobes)] {
    expect_clear_lines(drawn)
  }
}

const middle = Frame { left: 25, top: 164, width: 450, height: 400 }

test "a phrase only shrinks for the line above it until it's clear" (seed: u32) {
  drawn = flowing(seed, 12)
  for phrase in phrases_of(drawn) {
    Layout { camera, next } = layout_of(drawn, phrase, middle, 25.0)
    whole = Framing(arcs_of(drawn, phrase)).camera_in(room_for_phrase(middle))
    line = next else {
      expect camera == whole
      continue
    }

    if camera == whole { continue }
    ink = List
      .filled_by(phrase.end - phrase.first, i => phrase.first + i)
      .flat_map(index => ink_of(strokes.stroke_of(drawn, index, camera, 25.0)))
    expect ink.any(point => point.y < F64(line.frame.bottom() + 25))
  }
}

import ./faces { phrase_panel }
import ./helpers { chained, flowing, hook }
import ./panel { Panel }
import ./phrases { panel_stretches }
import ./pupil { ink_of }
import ./rink { Spot }
import ./samples
import ./sequence { Sequence }
import ./tracing { Lobe }
import ./words { Words }

fn lines_on(shown: Panel) -> List<Label> {
  shown.labels.filter(label => label.role is :seam | :broken_seam)
}

// Five reminders leave a drawing the least room.
fn with_reminders(drawn: Tracing) -> Tracing {
  chained(drawn.start, drawn.lobes.map(lobe => Lobe { ..lobe, reminder: Words("bend") }))
}

fn expect_clear_lines(drawn: Tracing) {
  all = panel_stretches(drawn)
  for at, stretch in all {
    shown = phrase_panel(Sequence { tracing: drawn }, stretch, at + 1)
    (arrow, entry) = shown.art.way_in else panic("there's no way in")
    ink = shown.art.strokes.flat_map(ink_of)
    expect lines_on(shown).size == [at > 0, at + 1 < all.size].count(is_wanted => is_wanted)
    for line in lines_on(shown) {
      // It's as large as "continued", and hasn't been squeezed.
      frame = line.frame
      expect frame.height == 28 and frame.width == 14 * line.text.char_count()
      expect shown.labels.count(label => label.frame.overlaps(frame)) == 1
      expect shown.art.rules.all(y => y < frame.top or frame.bottom() < y)

      // A stroke is 6 wide.
      expect ink.all(point => frame.nearest_to(point).distance_to(point) > 4.0)
      expect not frame.overlaps(Frame.spanning([arrow, entry], 15.0))

      // One is just under the heading, and the other just above the reminders.
      floor = shown.art.rules.get(1) else panel.safe_area.bottom()
      is_next = line.text.starts_with("next: ")
      expect 0
        < (if is_next { frame.top - shown.art.rules[0] } else { floor - frame.bottom() })
        <= 10
    }
  }
}

test "on every sample, the lines are clear of the tracing, the arrow and other lettering" {
  for sample in samples.all() {
    for drawn in [sample.tracing, sample.tracing.mirrored()] { expect_clear_lines(drawn) }
  }
}

test "on any panel, the lines are clear of the tracing, the arrow and other lettering" (
  seed: u32,
  start: Spot,
  lobes: [Lobe; 7],
) {
  for drawn in [flowing(seed, 12), with_reminders(flowing(seed, 12)), chained(start, lobes)] {
    expect_clear_lines(drawn)
  }
}

const middle = Frame { left: 25, top: 164, width: 450, height: 400 }

// How large the stretch is drawn, as a part of what it would be if there were no lines.
fn share_kept(drawn: Tracing, stretch: Stretch) -> F64 {
  whole = Framing(arcs_of(drawn, stretch)).camera_in(room_for_stretch(middle))
  layout_of(drawn, stretch, middle, 25.0).camera.scale / whole.scale
}

test "a stretch loses no room if it has no lines, or they fit beside it" {
  expect share_kept(hook(), Stretch { first: 0, end: 5 }) == 1.0
  serpentine = samples.serpentine().tracing
  for drawn in [serpentine, serpentine.mirrored()] {
    expect panel_stretches(drawn)[2..].all(stretch => share_kept(drawn, stretch) == 1.0)
  }
}

test "a stretch slides aside, so that the line at its foot can stand level with the arrow" {
  serpentine = samples.serpentine().tracing
  drawn = each(serpentine, serpentine.mirrored())
  Layout { arrow_y, from, .. } = layout_of(drawn, Stretch { first: 3, end: 6 }, middle, 25.0)
  frame = from?.frame else panic("there's no line")
  expect F64(frame.top) < arrow_y < F64(frame.bottom())
}

// Two whole rows of 28 would cost a tall stretch a sixth of its size.
test "on average, the lines cost a stretch less than a twenty-fifth of its size" {
  shares = List
    .filled_by(150, seed => flowing(seed, 24))
    .flat_map(drawn => panel_stretches(drawn).map(stretch => share_kept(drawn, stretch)))
  expect shares.sum() > 0.96 * F64(shares.size)
}

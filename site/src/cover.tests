import ./helpers { flowing }
import ./labels { any_overlap }
import ./phrases { panel_stretches }
import ./pupil { middle_of }
import ./samples

test "on the cover, each panel's number is nearest its own dot, or has a line to it" (seed: u32) {
  expect_numbers_by_their_dots(flowing(seed, 24))
}

test "the numbers keep to their dots on a cover where one used to stray, and on the samples" {
  expect_numbers_by_their_dots(flowing(0, 24))
  for sample in samples.all() { expect_numbers_by_their_dots(sample.tracing) }
}

fn expect_numbers_by_their_dots(drawn: Tracing) {
  cover = cover_panel(Sequence { tracing: drawn }, panel_stretches(drawn))
  inset = cover.art.inset else panic("there's no rink")

  // The judges' table is solid black, and would hide a number.
  bench = Frame { left: 171, top: 525, width: 158, height: 23 }
  for at, stretch in panel_stretches(drawn) {
    own = inset.camera.show(Point.at(drawn.joint(stretch.first)))
    number = cover.labels.first_where(label => label.text == "{at + 1}") else panic("no number")
    middle = middle_of(number.frame)
    expect inset.entries[at] == own and not number.frame.overlaps(bench)
    expect inset.entries.all(dot => own.distance_to(middle) <= dot.distance_to(middle))
      or cover.art.leaders.any(leader => number.frame.covers(leader.from) and leader.to == own)
  }
}

fn is_cover_crowded(drawn: Tracing) -> Bool {
  any_overlap(cover_panel(Sequence { tracing: drawn }, panel_stretches(drawn)).labels)
}

test "where several phrases start close together, the cover's numbers don't overlap" {
  expect not is_cover_crowded(flowing(each(71, 80), 24))
}

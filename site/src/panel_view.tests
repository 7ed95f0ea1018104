// The other tests and the claims are about a Panel. These see that a browser draws what it holds.
import test_tabs { BrowserTab, css, open_tab }
import ./arc { arc_of }
import ./cover { cover_panel }
import ./faces { phrase_panel }
import ./helpers { hook, retraced }
import ./phrases { panel_stretches }
import ./point { Point }
import ./pupil { middle_of }
import ./reading { on_panel, open_with }
import ./samples
import ./sequence { Sequence }
import ./tracing { Tracing }

with test_tabs

fn first_panel(drawn: Tracing) -> Panel {
  phrase_panel(Sequence { tracing: drawn }, panel_stretches(drawn)[0], 1)
}

// The top left and bottom right of each match on the first phrase's printed panel. They're in
// tenths of a millimeter, from the top of the fold where that panel begins.
fn corners_of(tab: BrowserTab, selector: Str) -> List<(Point, Point)> {
  fold = tab.bounding_boxes(css(".fold"))[0]
  tab.bounding_boxes(on_panel(1, selector)).map(box => {
    corner = Point(box.x - fold.x, box.y - fold.y).times(254.0 / 96.0)
    (corner, corner.plus(Point(box.width, box.height).times(254.0 / 96.0)))
  })
}

fn expect_middles(tab: BrowserTab, selector: Str, wanted: [Point], within: F64) {
  found = corners_of(tab, selector)
  expect found.size == wanted.size
  for i, (low, high) in found {
    expect low.plus(high).times(0.5).distance_to(wanted[i]) < within
  }
}

test "where a phrase curls behind its start, a dotted line is printed from the arrow up to it" {
  tab = open_with(hook())
  tab.set_printing(true)
  (top, bottom) = corners_of(tab, ".lead")[0]
  expect top.distance_to(first_panel(hook()).art.strokes[0].arc.from) < 1.0
  expect bottom.y - top.y > 100.0 and bottom.x.is_near(top.x, 1.0)
  expect_middles(tab, ".way-in", [bottom.moved(-90.0, 2.0)], 1.0)
  expect corners_of(tab, ".lobe").all(((_, lowest)) => lowest.y < bottom.y)
}

test "each label, arrow and leader is printed where its panel has it" {
  drawn = each(hook(), retraced())
  (tab, shown) = (open_with(drawn), first_panel(drawn))
  tab.set_printing(true)
  expect_middles(tab, "text", shown.labels.map(label => middle_of(label.frame)), 5.0)
  expect_middles(tab, ".arrow", shown.art.strokes.map(stroke => stroke.arc.point(0.5)), 5.0)
  if shown.art.leaders.is_empty() { return }
  middles = shown.art.leaders.map(leader => leader.from.plus(leader.to).times(0.5))
  expect_middles(tab, ".leader", middles, 1.0)
  expect_middles(tab, ".leader-end", shown.art.leaders.map(leader => leader.to), 1.0)
}

// The steps, counting from 1, whose lobes are part of the cover's lines that match `selector`.
fn steps_on_cover(tab: BrowserTab, drawn: Tracing, selector: Str) -> List<Int> {
  target = on_panel(0, "> {selector}")
  if tab.count(target) == 0 { return [] }
  path = tab.attribute(target, "d") else panic("a line has a path")
  inset = cover_panel(Sequence { tracing: drawn }, []).art.inset else panic("there's no rink")
  List.filled_by(drawn.lobes.size, i => i + 1).filter(step => {
    path.contains(inset.camera.show_arc(arc_of(drawn, step - 1)).svg())
  })
}

test "on the sample's cover, just the backward steps are dashed, mirrored or not" {
  (tab, drawn) = (open_tab("/"), samples.serpentine().tracing)
  expect steps_on_cover(tab, drawn, ".dashed") == [3, 5, 6, 7, 9, 12]
  tab.click("Mirror everything")
  expect steps_on_cover(tab, drawn.mirrored(), ".dashed") == [3, 5, 6, 7, 9, 12]
}

test "any cover's lobes are dashed if backward and solid if forward, and tiny rinks are all solid" {
  set_time_limit(120s)
  drawn = helpers.flowing(each(0..4), each(1, 2, 16))
  tab = open_with(drawn)
  dashed = steps_on_cover(tab, drawn, ".dashed")

  // A solid line under a dashed one would fill its gaps.
  solid = [".whole", ".stretch:not(.dashed)"].flat_map(line => steps_on_cover(tab, drawn, line))
  for i, lobe in drawn.lobes {
    expect dashed.has(i + 1) == (lobe.edge.direction == :backward)
    expect solid.has(i + 1) == (lobe.edge.direction == :forward)
  }

  expect tab.count(css(".dashed")) == if dashed.is_empty() { 0 } else { 1 }
}

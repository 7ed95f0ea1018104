// These hold the drawings to the page's rules, by reading the SVG that the browser is given.
import test_tabs { BrowserTab, css, open_tab }
import ./edges { Curve }
import ./helpers { chained, curve_of, edge_of, numbers_in, retraced, straight }
import ./reading { edges_in, nth_panel, open_with }
import ./rink { Spot }
import ./tracing { Lobe }

with test_tabs

// SVG draws an arc clockwise if the second of its flags is 1.
fn curves_in(tab: BrowserTab, drawing: Str) -> List<Curve> {
  List.filled_by(tab.count(css("{drawing} > .ink")), i => {
    // The first group in each drawing is its rink.
    path = tab.attribute(css("{drawing} > g:nth-of-type({i + 2}) .lobe"), "d") else panic("no path")
    if numbers_in(path)[6] == 1.0 { Curve.clockwise } else { Curve.counterclockwise }
  })
}

fn expect_labels_to_agree(tab: BrowserTab) {
  panels = tab.count(css(".panel"))
  var drawings = List.filled_by(panels, i => nth_panel(i))
  drawings.push(".plan")
  for drawing in drawings {
    expect edges_in(tab, drawing).words().list().map(curve_of) == curves_in(tab, drawing)

    // A line's color and dashes have to agree with its label too.
    for i, code in edges_in(tab, drawing).words().list() {
      style = ".{edge_of(code).foot.name}.{edge_of(code).direction.name}"
      expect tab.count(css("{drawing} > g:nth-of-type({i + 2}){style}")) == 1
    }
  }

  expect edges_in(tab, ".panel") == edges_in(tab, ".plan")
  expect drawings[..panels].flat_map(panel => marks_on(tab, panel))
    == tab.texts(css(".plan .broken_turn"))
}

// The turn into a panel is marked in the line at its foot.
fn marks_on(tab: BrowserTab, panel: Str) -> List<Text> {
  at_foot = tab.texts(css("{panel} .broken_seam"))
    .filter_map(line => line.cut_text(" by ").1.map(mark => "{mark}"))
  at_foot + tab.texts(css("{panel} .broken_turn"))
}

test "any tracing's labels agree with its curves, on the rink and on the card" (
  start: Spot,
  lobes: [Lobe; 4],
) {
  set_time_limit(10m)
  drawn = chained(start, lobes)
  tab = open_with(drawn)
  expect curves_in(tab, ".plan").size == drawn.lobes.size
  expect tab.count(css(".plan .broken_turn")) == drawn.broken_turns().size
  expect_labels_to_agree(tab)
  tab.click("Mirror everything")
  expect_labels_to_agree(tab)
}

test "in a real browser, an LFO that heads right sags, and so does its mirror image" {
  tab = open_with(straight([(:step, "LFO")]))
  for _ in 0..2 {
    start = tab.bounding_box(css(".joint.start"))
    lobe = tab.bounding_box(css(".plan .lobe"))
    expect lobe.y > start.y and lobe.y + lobe.height > start.y + start.height
    tab.click("Mirror everything")
  }
}

test "mirrored lettering on the card is never turned or reflected" {
  tab = open_tab("/")
  tab.click("Mirror everything")
  turned = `.sheet :is([transform*="scale"], [transform*="rotate"])`
  expect tab.count(css(turned)) == 5
  expect tab.count(css("{turned} text, .sheet text[transform]")) == 0
}

test "a label that could be either lobe's has a line to its own, wherever it's drawn" {
  expect open_tab("/", browser: "sample").count(css(".leader")) == 0
  tab = open_with(retraced())
  for drawing in [".plan", ".close-up", ".panel"] {
    expect tab.count(css("{drawing} > .leader.for-left_edge")) == 1
    expect tab.count(css("{drawing} > .leader.for-right_edge")) == 1
  }
}

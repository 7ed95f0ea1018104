import test_tabs { BoundingBox, BrowserTab, css, open_tab }
import ./point { Point, normal_angle }
import ./reading { edges_in, mirrored_edges, nth_panel, open_with, sample_edges }
import ./helpers
import ./tracing

with test_tabs

fn width_in_mm(tab: BrowserTab, selector: Str) -> F64 {
  tab.bounding_box(css(selector)).width * 25.4 / 96.0
}

test "the sheet carries the form's heading and every step, and is mirrored with them" {
  tab = open_tab("/")
  tab.type("Skater", "Mina")
  tab.type("Coach", "Irina")
  tab.type("Name of phrase 2", "Left turns")
  expect edges_in(tab, ".panel") == sample_edges
  expect tab.texts(css(".filled-in text")) == ["Serpentine steps", "Mina", "Irina", "No"]
  expect tab.texts(css(".panel .note")).has("12 steps")
  tab.click("Mirror everything")
  expect edges_in(tab, ".panel") == mirrored_edges
  expect tab.texts(css(".filled-in text")).last() == "Yes"
  expect tab.texts(css(".panel .note")).has("12 steps · MIRRORED")
  expect tab.texts(css(".panel .plain"))[..2] == ["Mina", "1–2 right arm leads"]
  expect tab.texts(css(".panel .heading")).has("Right turns")
}

test "on paper there's only the sheet, and its cuff and ruler are at true size" {
  tab = open_tab("/")
  wrist = each(120, 235)
  tab.type("Wrist", "{wrist}")
  tab.resize(600, 800)
  tab.set_printing(true)
  expect width_in_mm(tab, ".band").is_near(F64(wrist), 0.05)
  expect tab.has_text(css(".sheet"), "Cuff, {wrist} mm round.")
  expect width_in_mm(tab, ".ruler").is_near(100.0, 0.05)
  expect not tab.is_visible(css(".plan")) and not tab.is_visible("Print the card")
}

test "a fifth phrase runs on to a second sheet" {
  tab = open_tab("/")
  tab.click("Begin a phrase at step 12")
  expect tab.count(css(".sheet")) == 2 and tab.count(css(".panel")) == 7
  expect edges_in(tab, ".panel") == sample_edges
}

test "as the browser sets them, even the widest words stay clear of the folds" {
  set_time_limit(120s)
  tab = open_tab("/")
  tab.type("Sequence", "W".repeat(30))
  tab.type("Name of phrase 1", "⛸️".repeat(9))
  tab.type("Reminder for step 1", "左".repeat(28))
  tab.type("Reminder for step 4", "clockwise clockwise cw cw cw")
  tab.click("Mirror everything")
  tab.set_printing(true)
  expect_clear_folds(tab, 4)
}

fn expect_clear_folds(tab: BrowserTab, count: Int) {
  folds = tab.bounding_boxes(css(".fold"))
  lettering = tab.bounding_boxes(css(".sheet text"))
  expect folds.size == count and lettering.size > 60
  for fold in folds {
    // A line has no width, and so overlaps nothing. This gives it a millimeter on each side.
    crease = BoundingBox { ..fold, x: fold.x - 3.8, width: 7.6 }
    expect not lettering.any(text => text.overlaps(crease))
  }
}

// Sixteen phrases and the cover make four pieces, of which the middle two share a sheet.
fn open_long_strip() -> BrowserTab {
  drawn = helpers.flowing(1, 20)
  lobes = drawn.lobes[..16].map(lobe => tracing.Lobe { ..lobe, begins_phrase: true })
  open_with(helpers.chained(drawn.start, lobes))
}

fn encloses(outer: BoundingBox, inner: BoundingBox) -> Bool {
  outer.x <= inner.x
    and inner.x + inner.width <= outer.x + outer.width
    and outer.y <= inner.y
    and inner.y + inner.height <= outer.y + outer.height
}

test "on a long strip, no fold or cut crosses any lettering, and no piece lies over another" {
  tab = open_long_strip()
  tab.type("Wrist", each("120", "235"))
  tab.set_printing(true)
  expect_clear_folds(tab, 16)
  papers = tab.bounding_boxes(css(".sheet"))
  cuts = tab.bounding_boxes(css(".cut"))
  lettering = tab.bounding_boxes(css(".sheet text"))
  expect papers.map(paper => cuts.count(cut => encloses(paper, cut))) == [2, 2, 1]
  for at, cut in cuts {
    expect not cuts[..at].any(other => other.overlaps(cut))
    expect lettering.all(text => encloses(cut, text) or not text.overlaps(cut))
  }
}

test "a long strip has every phrase and every step, in order" {
  tab = open_long_strip()
  expect edges_in(tab, ".panel") == edges_in(tab, ".plan")
  headings = tab.texts(css(".panel .heading")).filter(text => text.starts_with("Phrase"))
  expect headings == List.filled_by(16, i => "Phrase {i + 1}")
}

test "the first fold is a mountain, which leaves the title facing out" {
  tab = open_tab("/")
  expect tab.count(css(".fold.mountain")) == 2
  expect tab.count(css(`.fold.mountain:is([x1="500"], [x1="1500"])`)) == 2
}

fn middle_of(box: BoundingBox) -> Point { Point(box.x + box.width / 2.0, box.y + box.height / 2.0) }

test "each tiny rink has its judges' table on the same side as its J" {
  tab = open_tab("/")
  tab.click(each("Top side", "Bottom side"))
  for number in 1..=4 {
    panel = nth_panel(number)
    ice = middle_of(tab.bounding_box(css("{panel} .boards")))
    bench = middle_of(tab.bounding_box(css("{panel} .judges")))
    letter = middle_of(tab.bounding_box(css("{panel} .heading", text: "J")))
    expect normal_angle(ice.angle_to(bench) - ice.angle_to(letter)).abs() < 10.0
  }
}

test "the judges sit on the side that's chosen, on the plan and on the cover" {
  tab = open_tab("/")
  side = each("Top side", "Bottom side")
  tab.click(side)
  for drawing in [".plan", nth_panel(0)] {
    ice = tab.bounding_box(css("{drawing} .boards"))
    bench = tab.bounding_box(css("{drawing} .judges"))
    expect not bench.overlaps(ice) and (bench.y < ice.y) == (side == "Top side")
  }
}

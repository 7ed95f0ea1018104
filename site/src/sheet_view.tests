import test_tabs { BoundingBox, BrowserTab, css, open_tab }
import ./point { Point, normal_angle }
import ./reading { edges_in, mirrored_edges, sample_edges }

with test_tabs

fn width_in_mm(tab: BrowserTab, selector: Str) -> F64 {
  tab.bounding_box(css(selector)).width * 25.4 / 96.0
}

test "the sheet carries the form's heading and every step, and is mirrored with them" {
  tab = open_tab("/")
  tab.type("Skater", "Mina")
  tab.type("Coach", "Irina")
  expect edges_in(tab, ".panel") == sample_edges
  expect tab.texts(css(".filled-in text")) == ["Serpentine steps", "Mina", "Irina", "No"]
  tab.click("Mirror everything")
  expect edges_in(tab, ".panel") == mirrored_edges
  expect tab.texts(css(".filled-in text")).last() == "Yes"
  expect tab.texts(css(".panel .plain"))[..2] == ["Mina", "1–2 right arm leads"]
}

test "on paper there's only the sheet, and its cuff and ruler are at true size" {
  tab = open_tab("/")
  wrist = each(120, 235)
  tab.type("Wrist", "{wrist}")
  tab.resize(600, 800)
  tab.set_printing(true)
  expect width_in_mm(tab, ".band").is_near(F64(wrist), 0.05)
  expect width_in_mm(tab, ".ruler").is_near(100.0, 0.05)
  expect not tab.is_visible(css(".plan")) and not tab.is_visible("Print the card")
}

test "a fifth phrase runs on to a second sheet" {
  tab = open_tab("/")
  tab.click("Begin a phrase at step 12")
  expect tab.count(css(".sheet")) == 2 and tab.count(css(".panel")) == 7
  expect edges_in(tab, ".panel") == sample_edges
}

test "as the browser sets them, even the widest words stay clear of the folds" {
  tab = open_tab("/")
  tab.type("Sequence", "W".repeat(30))
  tab.type("Name of phrase 1", "⛸️".repeat(9))
  tab.type("Reminder for step 1", "左".repeat(28))
  tab.type("Reminder for step 4", "clockwise clockwise cw cw cw")
  tab.click("Mirror everything")
  tab.set_printing(true)
  folds = tab.bounding_boxes(css(".fold"))
  lettering = tab.bounding_boxes(css(".sheet text"))
  expect folds.size == 4 and lettering.size > 60
  for fold in folds {
    // A line has no width, and so overlaps nothing. This gives it a millimeter on each side.
    crease = BoundingBox { ..fold, x: fold.x - 3.8, width: 7.6 }
    expect not lettering.any(text => text.overlaps(crease))
  }
}

test "the first fold is a mountain, which leaves the title facing out" {
  tab = open_tab("/")
  expect tab.count(css(".fold.mountain")) == 2
  expect tab.count(css(`.fold.mountain:is([x1="500"], [x1="1500"])`)) == 2
}

fn middle_of(box: BoundingBox) -> Point { Point(box.x + box.width / 2.0, box.y + box.height / 2.0) }

test "each tiny rink has its judges' table on the same side as its J" {
  tab = open_tab("/")
  tab.click(each("Top side", "Bottom side"))
  for slot in 2..=5 {
    panel = ".panel:nth-of-type({slot})"
    ice = middle_of(tab.bounding_box(css("{panel} .boards")))
    bench = middle_of(tab.bounding_box(css("{panel} .judges")))
    letter = middle_of(tab.bounding_box(css("{panel} .heading", text: "J")))
    expect normal_angle(ice.angle_to(bench) - ice.angle_to(letter)).abs() < 10.0
  }
}

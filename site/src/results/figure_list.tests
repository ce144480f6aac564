import test_tabs { BrowserTab, css, open_tab }
import ../page_helpers {
  add_feature, bare_box, expect_list_to_be_copied, expect_price, offers, remarks_on, tab_with,
}
import ../rules/box { Side }
import ../rules/helpers { inside, job_with, moving, outside, small }
import ../rules/job { Job, Pair }

with test_tabs

test "drawing a side anyway renumbers the figures after it, and can be taken back" {
  tab = open_tab("/")
  before = tab.texts(css(".caption"))
  tab.click("Draw anyway: rear")
  after = tab.texts(css(".caption"))
  expect after[2] == "FIG. 3 is a rear elevation view of the electric pencil sharpener."
  expect after[7] == "FIG. 8 is an enlarged view of area A of FIG. 6, showing the stop switch."
  tab.click("Only if needed: rear")
  expect tab.texts(css(".caption")) == before
}

test "with all six sides drawn anyway, none has a remark, and none is left out" {
  tab = bare_box()
  for side in Side.all { tab.click("Draw anyway: {side.label}") }
  expect offers(tab) == ["7 figures for 280.00", "7 figures for 280.00"]
  for set in ["Full set", "Lean set"] {
    tab.click(set)
    expect tab.count(css(".remark")) == 0 and tab.is_visible("All six sides are drawn.")
  }
}

test "the list explains the figures that someone might not expect" {
  tab = open_tab("/")
  expect tab.texts(css(".remark"))
    == ["Taken from this corner to show the features on the left side."]
  tab.click("Instant camera")
  expect tab.texts(css(".remark"))
    == ["It doesn't match the left side.", "It doesn't match the right side."]

  tab.click("New")
  for _ in 0..3 { tab.click("Next") }
  tab.type("New feature", "magnet")
  tab.press("enter")
  expect tab.texts(css(".remark")) == ["It's only drawn to carry a section line."]
  expect tab.texts(css(".caption"))[1..] == [
    "FIG. 2 is a right side elevation view of the invention.",
    "FIG. 3 is a sectional view taken along line 3–3 of FIG. 2, showing the magnet.",
  ]
}

test "a side's remark follows why it's drawn: a mismatch, and then a corner that looks away" {
  tab = open_tab("/")
  tab.click("Instant camera")
  tab.type("FIG. 1 is taken from", "Front, top and right side")
  expect tab.is_visible("FIG. 5 Left side")
  expect remarks_on(tab, 5) == ["It doesn't match the right side."]

  tab.click("Matches")
  tab.click("Add a partner for 22")
  expect remarks_on(tab, 4) == []
  expect remarks_on(tab, 5) == ["It matches the right side, but FIG. 1 doesn't show its features."]
  expect remarks_on(tab, 10) == ["It also stands for 30."]
  expect offers(tab) == ["10 figures for 430.00", "6 figures for 280.00"]

  tab.click("Object")
  tab.type("FIG. 1 is taken from", "Automatic")
  expect offers(tab)[0] == "9 figures for 390.00" and remarks_on(tab, 9) == []
  expect tab.texts(css(".caption")).last()
    == "FIG. 9 is an enlarged view of area A of FIG. 4, showing the charging port."
}

fn with_tiny_parts(parts: [(Str, Str)]) -> BrowserTab {
  tab = bare_box()
  tab.click("Sides")
  for (name, spot) in parts { add_feature(tab, name, "front, {spot}", is_tiny: true) }
  tab
}

test "like parts at the edges keep their enlarged views if they're entered first" {
  tab = with_tiny_parts([
    ("screw", "middle left"), ("pin", "middle right"), ("screw", "center"), ("pin", "center"),
  ])
  expect_price(tab, "4 figures", "140.00")
  expect remarks_on(tab, 3) == ["It also stands for 16."]
  expect remarks_on(tab, 4) == ["It also stands for 18."]
}

test "two parts at the center stand for their likes at the edges if they're entered first" {
  tab = with_tiny_parts([
    ("screw", "center"), ("pin", "center"), ("screw", "middle left"), ("pin", "middle right"),
  ])
  expect_price(tab, "3 figures", "110.00")
  expect remarks_on(tab, 3) == ["It also stands for 16 and 18."]
}

test "four like screws share one enlarged view, which only claims to show one of them" {
  corners = [(0, 0), (2, 0), (0, 2), (2, 2)]
  job = job_with(corners.map(((column, row)) => small(outside("screw", :front, column, row))))
  tab = tab_with(job)
  expect_price(tab, "3 figures", "110.00")
  expect tab.texts(css(".caption"))[2]
    == "FIG. 3 is an enlarged view of area A of FIG. 2, showing the screw."
  expect tab.texts(css(".remark")) == ["It also stands for 14, 16 and 18."]
  expect tab.texts(css(".shown"))[2] == "12 screw"
  expect tab.texts(css(".coverage tbody tr"))[..2]
    == ["screw 12 Front, upper left FIGS. 1, 2, 3", "screw 14 Front, upper right FIGS. 1, 2"]

  // The one circle begins at three o'clock, on the right edge of the upper left spot.
  expect tab.texts(css(".tile:nth-of-type(2) text.ink-marking")) == ["A"]
  circle = tab.attribute(css(".tile:nth-of-type(2) polyline.ink-marking"), "points")
  expect circle is some(points) and points.starts_with("-17.7,-35.3 ")
}

test "the copied list has the captions and the reasons that the page shows" {
  expect_list_to_be_copied(open_tab("/"))
}

test "a title that's pasted with a soft line break is copied on one line" {
  tab = open_tab("/")
  tab.click("New")
  tab.paste(css("#title"), "folding\u{b}stool\u{a0}")
  tab.click("Copy as text")
  expect tab.copied()?.lines()[2]
    == "FIG. 1 is a front, top and right side perspective view of the folding stool."
}

test "a title or a name that ends in a period gets no second one, on the page or as copied" {
  parts = [moving(outside("lid", :front), :opens), inside("spring assy.", 1, 1, 1)]
  tab = tab_with(Job { ..job_with(parts), title: "table lamp." })
  tab.click("Lean set")
  tab.click("Copy as text")
  expect_price(tab, "3 figures", "145.00")
  captions = tab.texts(css(".caption"))
  expect captions == [
    "FIG. 1 is a front, top and right side perspective view of the table lamp.",
    "FIG. 2 is a front elevation view of the table lamp. The broken lines show the lid open.",
    "FIG. 3 is a sectional view taken along line 3–3 of FIG. 2, showing the spring assy.",
  ]
  expect tab.copied() is some(text) and text.contains("\n{captions.join("\n")}\n")
  expect tab.value(css("#title")) == "table lamp."
  expect tab.texts(css(".coverage tbody tr"))[1].starts_with("spring assy. 14 ")
}

test "a title keeps its period in the middle of a sentence" {
  vents = job_with([outside("vent", :right), outside("vent", :left)])
  job = Job { ..vents, title: "table lamp.", width: Pair { likeness: :mirrored } }
  tab = tab_with(job)
  expect tab.texts(css(".caption"))[1]
    == "FIG. 2 is a right side elevation view of the table lamp., the left side being a mirror image thereof."
}

// No text on the page says where it's drawn, so this measures. A numeral comes first in its pair,
// and the pair is in one piece, with nothing of another pair inside it.
fn expect_numerals_beside_names(tab: BrowserTab, figure: Int) {
  line = "li:nth-child({figure}) .shown"
  pairs = tab.bounding_boxes(css("{line} > span"))
  numerals = tab.bounding_boxes(css("{line} b"))
  for at, pair in pairs {
    expect (numerals[at].x - pair.x).abs() < 0.5
    if at > 0 { expect pair.x > pairs[at - 1].x + pairs[at - 1].width + 8.0 }
  }
}

test "Hebrew and Arabic names follow their own numerals, from left to right" {
  set_time_limit(120s)
  names = each(["מכסה", "ידית", "ציר"], ["غطاء", "مقبض", "مفصل"], ["מכסה", "ידית", "hinge"])
  tab = open_tab("/")
  tab.click("New")
  tab.click("Sides")
  for name in names {
    tab.type("New feature", name)
    tab.click("Add")
  }

  expect_price(tab, "2 figures", "80.00")
  for is_printing in [false, true] {
    tab.set_printing(is_printing)
    expect tab.texts(css(".shown")) == List.filled(2, "12 {names[0]} 14 {names[1]} 16 {names[2]}")
    for figure in 1..=2 { expect_numerals_beside_names(tab, figure) }
  }
}

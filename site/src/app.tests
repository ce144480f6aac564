import json
import test_tabs { BrowserTab, TabStorageArea, css, open_tab }
import ./page_helpers { expect_list_to_be_copied, expect_price, tab_with }
import ./rules/captions { caption, reason }
import ./rules/helpers { Answers, inside, job_with, moving, outside, small }
import ./rules/job { Job, Pair }
import ./rules/plan { plan_for }
import ./rules/quote { Rates }

with test_tabs

test "the page opens on a worked example" {
  tab = open_tab("/")
  expect tab.texts(css(".caption")) == [
    "FIG. 1 is a front, top and left side perspective view of the electric pencil sharpener.",
    "FIG. 2 is a front elevation view of the electric pencil sharpener.",
    "FIG. 3 is a right side elevation view of the electric pencil sharpener, the left side being a mirror image thereof.",
    "FIG. 4 is a top plan view of the electric pencil sharpener.",
    "FIG. 5 is a sectional view taken along line 5–5 of FIG. 2, showing the helical cutter, the stop switch and the motor.",
    "FIG. 6 is a view similar to FIG. 2, with the shavings drawer slid out.",
    "FIG. 7 is an enlarged view of area A of FIG. 5, showing the stop switch.",
  ]
  expect tab.texts(css(".shown"))[..3] == [
    "12 pencil opening 14 shavings drawer 18 vent 20 ready light",
    "12 pencil opening 14 shavings drawer",
    "16 vent",
  ]
  expect tab.texts(css(".reason")) == [
    "The rear carries no features.",
    "The left side is a mirror image of the right side, and each of its features has a partner in FIG. 3.",
    "The bottom carries no features.",
  ]
}

test "drawing a side anyway renumbers the figures after it, and can be taken back" {
  tab = open_tab("/")
  before = tab.texts(css(".caption"))
  tab.click("Draw anyway: rear")
  after = tab.texts(css(".caption"))
  expect after[2] == "FIG. 3 is a rear elevation view of the electric pencil sharpener."
  expect after[7] == "FIG. 8 is an enlarged view of area A of FIG. 6, showing the stop switch."
  tab.click("Only if needed: rear")
  expect tab.texts(css(".caption")) == before
}

test "the copied list has the captions and the reasons that the page shows" {
  expect_list_to_be_copied(open_tab("/"))
}

test "a title that's pasted with a soft line break is copied on one line" {
  tab = open_tab("/")
  tab.click("New")
  tab.paste(css("#title"), "folding\u{b}stool\u{a0}")
  tab.click("Copy as text")
  expect tab.copied()?.lines()[2]
    == "FIG. 1 is a front, top and right side perspective view of the folding stool."
}

test "a title or a name that ends in a period gets no second one, on the page or as copied" {
  parts = [moving(outside("lid", :front), :opens), inside("spring assy.", 1, 1, 1)]
  tab = tab_with(Job { ..job_with(parts), title: "table lamp." })
  tab.click("Lean set")
  tab.click("Copy as text")
  expect_price(tab, "3 figures", "145.00")
  captions = tab.texts(css(".caption"))
  expect captions == [
    "FIG. 1 is a front, top and right side perspective view of the table lamp.",
    "FIG. 2 is a front elevation view of the table lamp. The broken lines show the lid open.",
    "FIG. 3 is a sectional view taken along line 3–3 of FIG. 2, showing the spring assy.",
  ]
  expect tab.copied() is some(text) and text.contains("\n{captions.join("\n")}\n")
  expect tab.value(css("#title")) == "table lamp."
  expect tab.texts(css(".coverage tbody tr"))[1].starts_with("spring assy. 14 ")
}

test "a title keeps its period in the middle of a sentence" {
  vents = job_with([outside("vent", :right), outside("vent", :left)])
  job = Job { ..vents, title: "table lamp.", width: Pair { likeness: :mirrored } }
  tab = tab_with(job)
  expect tab.texts(css(".caption"))[1]
    == "FIG. 2 is a right side elevation view of the table lamp., the left side being a mirror image thereof."
}

test "every step fits a phone, even with a very long name" {
  set_time_limit(120s)
  tab = open_tab("/")
  tab.resize(360, 740)
  tab.click("Inside")
  tab.type("New feature", "x".repeat(120))
  tab.click("Add")
  for step in ["Object", "Sides", "Matches", "Inside", "Motion"] {
    tab.click(step)
    expect not tab.overflows_horizontally(css("html"))
  }
}

test "a double click doesn't also press the button that slides under the pointer" {
  set_time_limit(120s)
  tab = open_tab("/")
  tab.click("Inside")
  tab.double_click("Remove helical cutter 22")
  expect tab.texts(css(".numeral")) == ["24", "26"]

  tab.click("Undo")
  tab.click("Object")
  tab.double_click("Start with a bare box")
  expect tab.is_visible("1 figure")

  tab.double_click("Draw anyway: rear")
  expect tab.is_visible("2 figures")
}

test "the list explains the figures that someone might not expect" {
  tab = open_tab("/")
  expect tab.texts(css(".remark"))
    == ["Taken from this corner to show the features on the left side."]
  tab.click("Instant camera")
  expect tab.texts(css(".remark"))
    == ["It doesn't match the left side.", "It doesn't match the right side."]

  tab.click("New")
  for _ in 0..3 { tab.click("Next") }
  tab.type("New feature", "magnet")
  tab.press("enter")
  expect tab.texts(css(".remark")) == ["It's only drawn to carry a section line."]
  expect tab.texts(css(".caption"))[1..] == [
    "FIG. 2 is a right side elevation view of the invention.",
    "FIG. 3 is a sectional view taken along line 3–3 of FIG. 2, showing the magnet.",
  ]
}

test "random use never panics, and leaves the figures numbered in order" {
  set_time_limit(120s)
  tab = open_tab("/")
  tab.run_random_steps(150)
  captions = tab.texts(css(".caption"))
  expect not captions.is_empty()
  for i, caption in captions { expect caption.starts_with("FIG. {i + 1} is ") }
}

test "whatever the page has stored, it says so if that's been cut short, until it's replaced" {
  tab = open_tab("/")
  give_answers(tab)
  area = each(TabStorageArea.unsent, TabStorageArea.local)
  keys = tab.stored_keys(area)
  expect not keys.is_empty()
  for key in keys {
    text = tab.stored(area, key) else panic("the key was just listed")
    for size in [0, 1, text.size / 2, text.size - 1] {
      tab.store(area, key, text.first_bytes(size))
      tab.reload()
      expect tab.count(css(".alert"), showing: "couldn't be read") == 1
      give_answers(tab)
      expect tab.count(css(".alert")) == 0
    }
  }
}

fn give_answers(tab: BrowserTab) {
  tab.type(css("#title"), "x")
  tab.type("Price per cutaway", "7")
  tab.press("enter")
}

// No claim covers a view, so this reads the page back, and compares it with what's been proved.
test "any job's page has its captions, reasons, features and price" (
  answers: Answers,
  rates: Rates,
) {
  set_time_limit(120s)
  job = answers.named_job()
  plan = plan_for(job)
  figures = plan.figures.all
  tab = tab_with(job)
  tab.store(:local, "rates", json.encode(rates))

  expect tab.texts(css(".tile:not(.left-out) b")) == figures.map(it => "FIG. {it.number}")
  expect tab.texts(css(".caption")) == figures.map(it => caption(job, plan, it))
  expect tab.texts(css(".reason")) == plan.omissions.map(it => reason(plan, it))

  rows = tab.texts(css(".coverage tbody tr"))
  for at, feature in job.features.all {
    numbers = figures.filter(it => it.view.shows(feature)).map(it => "{it.number}")
    expect rows[at].starts_with("{feature.name} {feature.numeral} ")
    expect rows[at].ends_with(". {numbers.join(", ")}")
  }

  cents = [
    rates.outside.units * figures.count(it => it.view is :perspective(_) | :outside(_)),
    rates.cutaway.units * figures.count(it => it.view is :cutaway(_)),
    rates.moved.units * figures.count(it => it.view is :moved(_)),
    rates.enlarged.units * figures.count(it => it.view is :enlarged(_, _)),
  ]
  expect tab.texts(css(".subtotal")).map(it => in_cents(it)) == cents
  expect tab.texts(css(".total")).map(it => in_cents(it)) == [cents.sum()]
}

fn in_cents(price: Str) -> Int {
  price.replace(",", "").replace(".", "").to_int() else panic("that isn't a price")
}

test "four like screws share one enlarged view, which only claims to show one of them" {
  corners = [(0, 0), (2, 0), (0, 2), (2, 2)]
  job = job_with(corners.map(((column, row)) => small(outside("screw", :front, column, row))))
  tab = tab_with(job)
  expect_price(tab, "3 figures", "110.00")
  expect tab.texts(css(".caption"))[2]
    == "FIG. 3 is an enlarged view of area A of FIG. 2, showing the screw."
  expect tab.texts(css(".remark")) == ["It also stands for 14, 16 and 18."]
  expect tab.texts(css(".shown"))[2] == "12 screw"
  expect tab.texts(css(".coverage tbody tr"))[..2]
    == ["screw 12 Front, upper left FIGS. 1, 2, 3", "screw 14 Front, upper right FIGS. 1, 2"]

  // The one circle begins at three o'clock, on the right edge of the upper left spot.
  expect tab.texts(css(".tile:nth-of-type(2) text.ink-marking")) == ["A"]
  circle = tab.attribute(css(".tile:nth-of-type(2) polyline.ink-marking"), "points")
  expect circle is some(points) and points.starts_with("-17.7,-35.3 ")
}

// The page as a whole. The tests of each part are beside that part.
import json
import test_tabs { BrowserTab, TabStorageArea, css, open_tab }
import ./page_helpers { bare_box, expect_price, tab_with }
import ./rules/captions { caption, reason }
import ./rules/helpers { Answers }
import ./rules/plan { plan_full_set }
import ./rules/quote { Rates }

with test_tabs

test "the page opens on a worked example" {
  tab = open_tab("/")
  expect tab.texts(css(".caption")) == [
    "FIG. 1 is a front, top and left side perspective view of the electric pencil sharpener.",
    "FIG. 2 is a front elevation view of the electric pencil sharpener.",
    "FIG. 3 is a right side elevation view of the electric pencil sharpener, the left side being a mirror image thereof.",
    "FIG. 4 is a top plan view of the electric pencil sharpener.",
    "FIG. 5 is a sectional view taken along line 5–5 of FIG. 2, showing the helical cutter, the stop switch and the motor.",
    "FIG. 6 is a view similar to FIG. 2, with the shavings drawer slid out.",
    "FIG. 7 is an enlarged view of area A of FIG. 5, showing the stop switch.",
  ]
  expect tab.texts(css(".shown"))[..3] == [
    "12 pencil opening 14 shavings drawer 18 vent 20 ready light",
    "12 pencil opening 14 shavings drawer",
    "16 vent",
  ]
  expect tab.texts(css(".reason")) == [
    "The rear carries no features.",
    "The left side is a mirror image of the right side, and each of its features has a partner in FIG. 3.",
    "The bottom carries no features.",
  ]
}

test "README.md's tea tin is quoted as it shows" {
  tab = bare_box()
  tab.type(css("#title"), "tea tin")
  tab.click("Sides")
  tab.type("New feature", "latch")
  for control in ["Tiny, so enlarge it", "Add", "Top"] { tab.click(control) }
  tab.type("New feature", "lid")
  for control in ["Add", "Motion"] { tab.click(control) }
  tab.type("How lid 14 moves", "Swings open")
  expect tab.texts(css(".caption")) == [
    "FIG. 1 is a front, top and right side perspective view of the tea tin.",
    "FIG. 2 is a front elevation view of the tea tin.",
    "FIG. 3 is a top plan view of the tea tin.",
    "FIG. 4 is a view similar to FIG. 3, with the lid open.",
    "FIG. 5 is an enlarged view of area A of FIG. 2, showing the latch.",
  ]
  expect_price(tab, "5 figures", "185.00")

  tab.click("Lean set")
  expect tab.texts(css(".caption"))[0].ends_with(". The broken lines show the lid open.")
  expect tab.is_visible("The top is shown in FIG. 1.")
  expect_price(tab, "3 figures", "110.00")
}

test "every step fits a phone, even with a very long name" {
  set_time_limit(120s)
  tab = open_tab("/")
  tab.resize(360, 740)
  tab.click("Inside")
  tab.type("New feature", "x".repeat(120))
  tab.click("Add")
  for step in ["Object", "Sides", "Matches", "Inside", "Motion"] {
    tab.click(step)
    expect not tab.overflows_horizontally(css("html"))
  }
}

test "a double click doesn't also press the button that slides under the pointer" {
  set_time_limit(120s)
  tab = open_tab("/")
  tab.click("Inside")
  tab.double_click("Remove helical cutter 22")
  expect tab.texts(css(".numeral")) == ["24", "26"]

  tab.click("Undo")
  tab.click("Object")
  tab.double_click("Start with a bare box")
  expect tab.is_visible("1 figure")

  tab.double_click("Draw anyway: rear")
  expect tab.is_visible("2 figures")
}

test "random use never panics, and leaves the figures numbered in order" {
  set_time_limit(120s)
  tab = open_tab("/")
  tab.run_random_steps(150)
  captions = tab.texts(css(".caption"))
  expect not captions.is_empty()
  for i, caption in captions { expect caption.starts_with("FIG. {i + 1} is ") }
}

test "whatever the page has stored, it says so if that's been cut short, until it's replaced" {
  tab = open_tab("/")
  give_answers(tab)
  area = each(TabStorageArea.unsent, TabStorageArea.local)
  keys = tab.stored_keys(area)
  expect not keys.is_empty()
  for key in keys {
    text = tab.stored(area, key) else panic("the key was just listed")
    for size in [0, 1, text.size / 2, text.size - 1] {
      tab.store(area, key, text.first_bytes(size))
      tab.reload()
      expect tab.count(css(".alert"), showing: "couldn't be read") == 1
      give_answers(tab)
      expect tab.count(css(".alert")) == 0
    }
  }
}

fn give_answers(tab: BrowserTab) {
  tab.type(css("#title"), "x")
  tab.type("Price per cutaway", "7")
  tab.press("enter")
}

// No claim covers a view, so this reads the page back, and compares it with what's been proved.
test "any job's page has its captions, reasons, features and price" (
  answers: Answers,
  rates: Rates,
) {
  set_time_limit(120s)
  job = answers.named_job()
  plan = plan_full_set(job)
  figures = plan.figures.all
  tab = tab_with(job)
  tab.store(:local, "rates", json.encode(rates))

  expect tab.texts(css(".tile:not(.left-out) b")) == figures.map(it => "FIG. {it.number}")
  expect tab.texts(css(".caption")) == figures.map(it => caption(job, plan, it))
  expect tab.texts(css(".reason")) == plan.omissions.map(it => reason(plan, it))

  rows = tab.texts(css(".coverage tbody tr"))
  for at, feature in job.features.all {
    numbers = figures.filter(it => it.view.shows(feature)).map(it => "{it.number}")
    expect rows[at].starts_with("{feature.name} {feature.numeral} ")
    expect rows[at].ends_with(". {numbers.join(", ")}")
  }

  cents = [
    rates.outside.units * figures.count(it => it.view is :perspective(_) | :outside(_)),
    rates.cutaway.units * figures.count(it => it.view is :cutaway(_)),
    rates.moved.units * figures.count(it => it.view is :moved(_)),
    rates.enlarged.units * figures.count(it => it.view is :enlarged(_, _)),
  ]
  expect tab.texts(css(".subtotal")).map(it => in_cents(it)) == cents
  expect tab.texts(css(".total")).map(it => in_cents(it)) == [cents.sum()]
}

fn in_cents(price: Str) -> Int {
  price.replace(",", "").replace(".", "").to_int() else panic("that isn't a price")
}

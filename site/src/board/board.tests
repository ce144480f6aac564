import test_tabs { BrowserTab, css, open_tab, role, wait }
import ../page_helpers { tab_with }
import ../rules/box { Axis }
import ../rules/helpers { job_with, outside, small }

with test_tabs

test "the board has a tile for each figure and each side that's left out" {
  tab = open_tab("/")
  expect tab.texts(css(".middle h2")) == ["7 figures"]
  expect tab.texts(css(".legend")) == [
    "FIG. 1 Perspective",
    "FIG. 2 Front",
    "FIG. 3 Right side",
    "FIG. 4 Top",
    "FIG. 5 Cutaway",
    "FIG. 6 Moved position",
    "FIG. 7 Enlarged detail",
    "No rear view Plain",
    "No left side view Mirrors right",
    "No bottom view Plain",
  ]
}

test "the sketches carry their numerals, the section line and the enlarged area" {
  tab = open_tab("/")
  by_figure = ["12 14 18 20", "12 14 5 5", "16", "20", "22 24 26 A", "12 14", "24"]
  expect tab.texts(css(".tile:not(.left-out) text")).join(" ") == by_figure.join(" ")
  expect tab.count(css(".middle .ink-plane")) == 1
  expect tab.count(css(".middle .ink-phantom")) == 3
}

test "picking a view turns the box to it and explains it, until it's picked again" {
  tab = open_tab("/")
  tab.click("No rear view Plain")
  wait(100ms)
  tab.click("No bottom view Plain")
  wait(1s)
  expect tab.texts(css(".ink-side_name")) == ["front", "right", "bottom"]
  expect tab.texts(css(".explanation")) == ["The bottom carries no features."]
  expect tab.count(css(".ink-lit")) == 1

  tab.click("No bottom view Plain")
  wait(1s)
  expect tab.texts(css(".ink-side_name")) == ["front", "right", "top"]
  expect tab.count(css(".ink-lit")) == 0
}

test "a picked figure is let go when an answer removes it" {
  tab = open_tab("/")
  tab.click("FIG. 7 Enlarged detail")
  expect tab.count(css(".ink-lit")) == 1
  tab.click("Inside")
  tab.click("Remove stop switch 24")
  expect tab.count(css(".ink-lit")) == 0
}

test "the box turns while it's dragged, and not afterward" {
  tab = open_tab("/")
  tab.point_at(role(:img, "The box"), -50, 0)
  tab.pointer_down()
  tab.point_at(role(:img, "The box"), 50, 0)
  tab.pointer_up()
  tab.point_at(role(:img, "The box"), -50, 0)
  expect tab.texts(css(".ink-side_name")) == ["front", "left", "top"]
}

// Measures the type as the browser sets it, in the sketch of this figure.
fn expect_labels_apart(tab: BrowserTab, figure: Int, count: Int) {
  sheet = tab.bounding_box(css(".tile:nth-of-type({figure}) svg"))
  labels = tab.bounding_boxes(css(".tile:nth-of-type({figure}) text"))
  expect labels.size == count
  for at, label in labels {
    expect sheet.x <= label.x and label.x + label.width <= sheet.x + sheet.width
    expect sheet.y <= label.y and label.y + label.height <= sheet.y + sheet.height
    for other in labels[..at] { expect not label.overlaps(other) }
  }
}

test "two parts in each of two neighboring spots have four numerals that stand apart" {
  set_time_limit(120s)
  parts = [("knob", 0), ("lamp", 0), ("dial", 1), ("jack", 1)]
  job = job_with(parts.map(((name, column)) => outside(name, :front, column, 0)))
  tab = tab_with(job)
  expect tab.is_visible("2 figures")
  for figure in [1, 2] { expect_labels_apart(tab, figure, 4) }
}

test "16 numerals in one spot and its area's letter stand apart, at the extremes of proportion" {
  set_time_limit(120s)
  var job = job_with(List.filled(16, small(outside("pin", :front, 0, 0))))
  for axis in Axis.all { job.pair(axis).distance = each(4, 10) }
  tab = tab_with(job)
  expect tab.is_visible("3 figures")
  for (figure, count) in [(1, 16), (2, 17), (3, 16)] { expect_labels_apart(tab, figure, count) }
}

test "the cards beside the box are as high as the others, and don't grow when one is picked" {
  set_time_limit(120s)
  tab = open_tab("/")
  (width, height) = each((1080, 1850), (1280, 800), (700, 1850), (1920, 1080))
  tab.resize(width, height)
  needed = ["svg", ".legend"].sum(it => tab.bounding_box(css(".tile:nth-of-type(1) {it}")).height)
  before = tab.bounding_boxes(css(".tile"))

  // Its caption takes several lines below the box.
  tab.click("FIG. 5 Cutaway")
  for card in before + tab.bounding_boxes(css(".tile")) {
    expect (card.height - before[0].height).abs() < 1.0
    expect card.height < 1.15 * needed
  }
}

import test_tabs { BrowserTab, css, open_tab }
import ../page_helpers { expect_price, tab_with }
import ../rules/helpers { job_with, outside }

with test_tabs

type FakePrinter {}

FakePrinter is Printer {
  fn print(self) {}
}

test "Print asks for the print dialog" with Printer = FakePrinter {} {
  tab = open_tab("/")
  tab.click("Print")
  expect Printer.print.calls.size == 1
}

fn for_the_client(tab: BrowserTab) -> List<List<Text>> {
  [
    ".tile:not(.left-out) .legend",
    ".tile:not(.left-out) text",
    ".caption",
    ".shown",
    ".remark",
    ".reason",
    ".coverage tbody tr",
    ".count",
    ".subtotal",
    ".total",
  ].map(selector => tab.texts(css(selector)))
}

test "the printed page has all the results, and none of the controls" {
  set_time_limit(120s)
  tab = open_tab("/")
  tab.click("Instant camera")
  tab.click("Draw anyway: top")
  tab.click(each("Full set", "Lean set"))
  tab.click("Copy as text")
  results = for_the_client(tab)
  controls: List<Text> = [
    "Save file",
    "Next",
    "Lean set",
    "Print",
    "Copy as text",
    "Draw anyway: bottom",
    "Only if needed: top",
    "See why",
    "The figure list has been copied.",
    css(".middle"),
    css(".left-out"),
  ]
  for texts in results { expect not texts.is_empty() }
  for control in controls { expect tab.is_visible(control) }

  tab.set_printing(true)
  expect for_the_client(tab) == results
  for control in controls { expect not tab.is_visible(control) }
}

test "nothing runs off the edge of the paper, even with a very long name" {
  set_time_limit(120s)
  tab = open_tab("/")
  tab.click("Inside")
  tab.type("New feature", "x".repeat(120))
  tab.click("Add")

  // This is about as wide as A4, inside its margins.
  tab.resize(700, 1000)
  tab.set_printing(true)
  expect not tab.overflows_horizontally(css("html"))
  for box in tab.bounding_boxes(css(".tile, .caption, .shown, .coverage td, .subtotal, .total")) {
    expect box.x >= 0.0 and box.x + box.width <= 700.0
  }
}

test "the table of features is printed whole, however long it is" {
  set_time_limit(120s)
  job = job_with(List.filled(201, outside("rivet", :front)))
  tab = tab_with(job)
  tab.set_printing(true)
  expect tab.count(css(".coverage tbody tr")) == 201
}

// No text on the page says where it's drawn, so this measures. A numeral comes first in its pair,
// and the pair is in one piece, with nothing of another pair inside it.
fn expect_numerals_beside_names(tab: BrowserTab, figure: Int) {
  line = "li:nth-child({figure}) .shown"
  pairs = tab.bounding_boxes(css("{line} > span"))
  numerals = tab.bounding_boxes(css("{line} b"))
  for at, pair in pairs {
    expect (numerals[at].x - pair.x).abs() < 0.5
    if at > 0 { expect pair.x > pairs[at - 1].x + pairs[at - 1].width + 8.0 }
  }
}

test "Hebrew and Arabic names follow their own numerals, from left to right" {
  set_time_limit(120s)
  names = each(["מכסה", "ידית", "ציר"], ["غطاء", "مقبض", "مفصل"], ["מכסה", "ידית", "hinge"])
  tab = open_tab("/")
  tab.click("New")
  tab.click("Sides")
  for name in names {
    tab.type("New feature", name)
    tab.click("Add")
  }

  expect_price(tab, "2 figures", "80.00")
  for is_printing in [false, true] {
    tab.set_printing(is_printing)
    expect tab.texts(css(".shown")) == List.filled(2, "12 {names[0]} 14 {names[1]} 16 {names[2]}")
    for figure in 1..=2 { expect_numerals_beside_names(tab, figure) }
  }
}

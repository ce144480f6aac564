import test_tabs { BrowserTab, css, open_tab }
import ../page_helpers { tab_with }
import ../rules/helpers { job_with, outside }

with test_tabs

type FakePrinter {}

FakePrinter is Printer {
  fn print(self) {}
}

test "Print asks for the print dialog" with Printer = FakePrinter {} {
  tab = open_tab("/")
  tab.click("Print")
  expect Printer.print.calls.size == 1
}

fn for_the_client(tab: BrowserTab) -> List<List<Text>> {
  [
    ".tile:not(.left-out) .legend",
    ".tile:not(.left-out) text",
    ".caption",
    ".shown",
    ".remark",
    ".reason",
    ".coverage tbody tr",
    ".count",
    ".subtotal",
    ".total",
  ].map(selector => tab.texts(css(selector)))
}

test "the printed page has all the results, and none of the controls" {
  set_time_limit(120s)
  tab = open_tab("/")
  tab.click("Instant camera")
  tab.click("Draw anyway: top")
  tab.click(each("Full set", "Lean set"))
  tab.click("Copy as text")
  results = for_the_client(tab)
  controls: List<Text> = [
    "Save file",
    "Next",
    "Lean set",
    "Print",
    "Copy as text",
    "Draw anyway: bottom",
    "Only if needed: top",
    "See why",
    "The figure list has been copied.",
    css(".middle"),
    css(".left-out"),
  ]
  for texts in results { expect not texts.is_empty() }
  for control in controls { expect tab.is_visible(control) }

  tab.set_printing(true)
  expect for_the_client(tab) == results
  for control in controls { expect not tab.is_visible(control) }
}

test "nothing runs off the edge of the paper, even with a very long name" {
  set_time_limit(120s)
  tab = open_tab("/")
  tab.click("Inside")
  tab.type("New feature", "x".repeat(120))
  tab.click("Add")

  // This is about as wide as A4, inside its margins.
  tab.resize(700, 1000)
  tab.set_printing(true)
  expect not tab.overflows_horizontally(css("html"))
  for box in tab.bounding_boxes(css(".tile, .caption, .shown, .coverage td, .subtotal, .total")) {
    expect box.x >= 0.0 and box.x + box.width <= 700.0
  }
}

test "the table of features is printed whole, however long it is" {
  set_time_limit(120s)
  job = job_with(List.filled(201, outside("rivet", :front)))
  tab = tab_with(job)
  tab.set_printing(true)
  expect tab.count(css(".coverage tbody tr")) == 201
}

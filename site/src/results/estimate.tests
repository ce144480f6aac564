import test_tabs { css, open_tab }

with test_tabs

test "the estimate follows the figures and the rates, which outlast the job" {
  tab = open_tab("/")
  expect tab.texts(css(".total")) == ["290.00"]
  tab.type("Price per cutaway", "1000.25")
  tab.press("enter")
  tab.reload()
  tab.click("Instant camera")
  expect tab.texts(css(".count"))
    == ["5 outside views", "2 cutaways", "2 moved positions", "1 enlarged detail"]
  expect tab.texts(css(".subtotal")) == ["200.00", "2,000.50", "70.00", "30.00"]
  expect tab.texts(css(".total")) == ["2,300.50"]
}

test "a rate that isn't a price is turned down" {
  tab = open_tab("/")
  tab.type("Price per cutaway", each("-5", "lots", ""))
  tab.click("Sides")
  expect tab.value("Price per cutaway") == "65.00"
  expect tab.texts(css(".total")) == ["290.00"]
}

test "each field sets its own kind's rate, from nothing up to the limit" {
  tab = open_tab("/")
  tab.click("Instant camera")
  tab.type("Price per outside view", "1000000000")
  tab.type("Price per cutaway", "0")
  tab.type("Price per moved position", "0.01")
  tab.type("Price per enlarged detail", "7.5")
  tab.press("enter")
  expect tab.texts(css(".subtotal")) == ["5,000,000,000.00", "0.00", "0.02", "7.50"]
  expect tab.texts(css(".total")) == ["5,000,000,007.52"]
}

test "stored rates that can't be read aren't swapped for the samples without a word" {
  tab = open_tab("/")
  tab.store(:local, "rates", `{"outside":"1`)
  tab.reload()
  expect tab.has_text(css("main"), "Your rates couldn't be read")
}

test "a rate in the millions isn't cut off" {
  set_time_limit(120s)
  tab = open_tab("/")
  tab.type("Price per cutaway", "1500000")
  tab.press("enter")
  tab.reload()
  expect not tab.overflows_horizontally("Price per cutaway")
}

test "the whole of any rate shows, and what's printed is the rate that's charged" {
  set_time_limit(120s)
  tab = open_tab("/")
  for kind in Kind.all { tab.type("Price per {kind.one}", "1000000000") }
  tab.press("enter")
  tab.reload()
  for width in [360, 700, 1050, 1280] {
    tab.resize(width, 800)
    expect not tab.overflows_horizontally(css("html, .kind, .kind input"))
  }

  // The browser's own Print command doesn't wait for a field to be finished.
  highest = "1,000,000,000.00"
  (typed, charged, sum) =
    each(("12", "12.00", "6,000,000,012.00"), ("$12", highest, "7,000,000,000.00"))
  tab.type("Price per cutaway", typed)
  tab.resize(700, 1000)
  tab.set_printing(true)
  expect tab.texts(css(".kind > :nth-child(2)"))
    == [highest, charged, highest, highest].map(rate => "at {rate} each")
  expect tab.texts(css(".total")) == [sum]
  expect not tab.overflows_horizontally(css("html, .kind"))
}

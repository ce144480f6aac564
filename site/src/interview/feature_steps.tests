import test_tabs { css, open_tab }

with test_tabs

test "a tiny feature on a plain side brings in that side and an enlargement" {
  tab = open_tab("/")
  tab.click("Sides")
  tab.click("Rear")
  tab.type("New feature", "  fuse ")
  tab.click("rear, lower left")
  tab.click("Tiny, so enlarge it")
  tab.double_click("Add")
  expect tab.texts(css(".summary")) == ["fuse rear, lower left, tiny"]
  expect tab.texts(css(".side-picker button"))
    == ["Front 2", "Rear 1", "Right 1", "Left 1", "Top 1", "Bottom plain"]
  expect tab.texts(css(".caption")).last()
    == "FIG. 9 is an enlarged view of area B of FIG. 3, showing the fuse."

  tab.click("Remove fuse 28")
  expect tab.is_visible("7 figures") and tab.is_visible("Nothing is on the rear yet.")
}

test "a feature needs a name" {
  tab = open_tab("/")
  tab.click("Sides")
  tab.type("New feature", each("  ", "\u{200b}"))
  tab.click("Add")
  expect tab.is_visible("Give it a name, for the captions to use.")
  expect tab.count(css(".summary")) == 2
}

test "a hidden part off the cut needs another, until it's moved into line" {
  tab = open_tab("/")
  tab.click("Inside")
  tab.type("New feature", "battery")
  tab.click("front third, lower left")
  tab.click("Add")
  expect tab.count(css(".ink-plane")) == 2

  tab.click("Change battery 28")
  tab.click(css(`li [aria-label="front third, lower center"]`))
  tab.click("Save")
  expect tab.count(css(".ink-plane")) == 1
  expect tab.texts(css(".caption"))[4].ends_with("the motor and the battery.")
}

test "each square of a grid stands for the place that it looks like" {
  tab = open_tab("/")
  third_square = css(".where > :last-child input:nth-of-type(3)")
  tab.click("Sides")
  expect tab.attribute(third_square, "aria-label") == "front, upper right"
  tab.click("Inside")
  expect tab.attribute(third_square, "aria-label") == "rear third, upper right"
}

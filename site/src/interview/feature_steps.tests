import test_tabs { css, open_tab }

with test_tabs

test "a tiny feature on a plain side brings in that side and an enlargement" {
  tab = open_tab("/")
  tab.click("Sides")
  tab.click("Rear")
  tab.type("New feature", "  fuse ")
  tab.click("rear, lower left")
  tab.click("Tiny, so enlarge it")
  tab.double_click("Add")
  expect tab.texts(css(".summary")) == ["fuse rear, lower left, tiny"]
  expect tab.texts(css(".side-picker button"))
    == ["Front 2", "Rear 1", "Right 1", "Left 1", "Top 1", "Bottom plain"]
  expect tab.texts(css(".caption")).last()
    == "FIG. 9 is an enlarged view of area B of FIG. 3, showing the fuse."

  tab.click("Remove fuse 28")
  expect tab.is_visible("7 figures") and tab.is_visible("Nothing is on the rear yet.")
}

test "a feature needs a name" {
  tab = open_tab("/")
  tab.click("Sides")
  tab.type("New feature", each("  ", "\u{200b}"))
  tab.click("Add")
  expect tab.is_visible("Give it a name, for the captions to use.")
  expect tab.count(css(".summary")) == 2
}

test "a half-filled form survives a change of step and of side" {
  tab = open_tab("/")
  tab.click("Sides")
  tab.type("New feature", "foot")
  tab.click("front, lower right")
  tab.click("Inside")
  tab.click("Sides")
  tab.click("Bottom")
  tab.click("Add")
  expect tab.texts(css(".summary")) == ["foot bottom, lower right"]
}

test "a hidden part off the cut needs another, until it's moved into line" {
  tab = open_tab("/")
  tab.click("Inside")
  tab.type("New feature", "battery")
  tab.click("front third, lower left")
  tab.click("Add")
  expect tab.count(css(".ink-plane")) == 2

  tab.click("Change battery 28")
  tab.click(css(`li [aria-label="front third, lower center"]`))
  tab.click("Save")
  expect tab.count(css(".ink-plane")) == 1
  expect tab.texts(css(".caption"))[4].ends_with("the motor and the battery.")
}

test "a change that's canceled is forgotten" {
  tab = open_tab("/")
  tab.click("Inside")
  tab.click("Change motor 26")
  tab.type("Name", "engine")
  tab.click("Cancel")
  tab.click("Change motor 26")
  expect tab.value("Name") == "motor"
}

test "each square of a grid stands for the place that it looks like" {
  tab = open_tab("/")
  third_square = css(".where > :last-child input:nth-of-type(3)")
  tab.click("Sides")
  expect tab.attribute(third_square, "aria-label") == "front, upper right"
  tab.click("Inside")
  expect tab.attribute(third_square, "aria-label") == "rear third, upper right"
}

test "a change that isn't saved is still in its form after Next and Back" {
  tab = open_tab("/")
  tab.click("Inside")
  tab.click("Change motor 26")
  tab.type("Name", "drive motor")
  tab.click("Next")
  tab.click("Back")
  expect tab.is_visible("Name") and tab.value("Name") == "drive motor"
}

test "a new feature that wasn't added has a notice, and isn't counted or copied" {
  tab = open_tab("/")
  tab.click("Inside")
  tab.type("New feature", "fuse")
  tab.click("Next")
  expect tab.texts(css(".unfinished p"))
    == ["The new feature “fuse” hasn't been added, so it isn't counted."]
  expect tab.is_visible("7 figures")
  tab.click("Copy as text")
  expect tab.copied() is some(text) and not text.contains("fuse")

  tab.click("Return to the form for the new feature “fuse”")
  expect tab.is_focused("New feature") and tab.value("New feature") == "fuse"
  tab.type("New feature", each("", "  ", "\u{200b}"))
  expect tab.count(css(".unfinished p")) == 0
}

test "the form for a new feature follows the chosen side, until another job is opened" {
  tab = open_tab("/")
  chosen_side = css(".side-picker [aria-pressed=true]")
  tab.click("Sides")
  tab.type("New feature", "foot")
  tab.click("front, lower right")
  for (side, words) in [
    ("Front", "Seen as you face the front."),
    ("Rear", "Seen as you face the rear."),
    ("Right", "The front is at the left edge."),
    ("Left", "The front is at the right edge."),
    ("Top", "The front is at the lower edge."),
    ("Bottom", "The front is at the upper edge."),
  ] {
    tab.click(side)
    expect tab.texts(css(".finish small")) == [words]
  }

  tab.click("Motion")
  tab.click("Return to the form for the new feature “foot”")
  expect tab.texts(chosen_side) == ["Bottom plain"]
  expect tab.value("New feature") == "foot" and tab.is_checked("bottom, lower right")

  for button in ["Object", "Padlock", "Sides"] { tab.click(button) }
  expect tab.texts(chosen_side) == ["Front 1"]
  expect tab.value("New feature") == "" and tab.is_checked("front, center")
  expect tab.count(css(".unfinished p")) == 0
}

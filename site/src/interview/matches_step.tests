import test_tabs { css, open_tab }
import ../page_helpers { tab_with }
import ../rules/box { Side }
import ../rules/helpers { job_with, outside }

with test_tabs

const dispute = "The right and left sides are said to be mirror images, "
  + "but their features don't match, so both are drawn. See why"

test "a stray feature brings back a mirrored side, until it's given a partner" {
  tab = open_tab("/")
  tab.click("Sides")
  tab.click("Left")
  tab.type("New feature", "socket")
  tab.click("left side, lower left")
  tab.click("Add")
  expect tab.is_visible("FIG. 4 Left side")
  expect tab.texts(css(".alert")) == [dispute]

  tab.click("See why")
  expect tab.texts(css(".stray p")) == [
    "The socket 28 on the left side has no partner. It needs one on the right side, lower right.",
  ]
  tab.click("Add a partner for 28")
  expect tab.is_visible("Every feature has a partner.") and tab.count(css(".alert")) == 0
  expect tab.is_visible("No left side view Mirrors right")
}

test "mirrored sides aren't identical, and different sides are both drawn" {
  tab = open_tab("/")
  tab.click("Matches")
  tab.click("The right and left sides are identical")
  expect tab.texts(css(".stray button")) == ["Make 18 match 16", "Make 16 match 18"]
  tab.click("Make 18 match 16")
  expect tab.is_visible("No left side view Same as right")
  tab.click("The right and left sides are different")
  expect tab.is_visible("FIG. 4 Left side") and tab.count(css(".alert")) == 0
}

test "a doubled space, which the page doesn't show, doesn't part a feature from its partner" {
  tab = open_tab("/")
  tab.click("Sides")
  for (side, name) in [("Right", "strap lug"), ("Left", "strap  lug")] {
    tab.click(side)
    tab.type("New feature", name)
    tab.press("enter")
  }

  tab.click("Matches")
  expect tab.texts(css(".verdict p")) == ["Every feature has a partner."]
  expect tab.is_visible("7 figures")
}

test "a part that moves doesn't match one that stays put" {
  tab = open_tab("/")
  tab.click("Motion")
  tab.type("How vent 18 moves", "Swings open")
  expect tab.texts(css(".alert")) == [dispute]
  tab.type("How vent 16 moves", "Swings open")
  tab.type("How shavings drawer 14 moves", "Stays put")
  expect tab.texts(css(".caption"))[5] == "FIG. 6 is a view similar to FIG. 3, with the vent open."
  expect tab.is_visible("7 figures")
}

test "the camera's warning says which side the port is on, and where its partner goes" {
  tab = open_tab("/")
  tab.click("Instant camera")
  tab.click("Matches")
  expect tab.texts(css(".stray p")) == [
    "The charging port 22 on the left side has no partner. It needs one on the right side, lower right.",
  ]
}

// The last two are where the partner of a feature at the upper left has to be.
table stray_words(side: Side) -> (Str, Str, Str) {
  :front  => ("front", "rear, upper right", "rear, upper left")
  :rear   => ("rear", "front, upper right", "front, upper left")
  :right  => ("right side", "left side, upper right", "left side, upper left")
  :left   => ("left side", "right side, upper right", "right side, upper left")
  :top    => ("top", "bottom, lower left", "bottom, upper left")
  :bottom => ("bottom", "top, lower left", "top, upper left")
}

test "every warning gives the feature's own side, and then its partner's place" {
  (side, likeness) = (each(Side.all), each(Likeness.all))
  (name, subject) = each(("pin", "The pin"), ("a pin", "A pin"))
  var job = job_with([outside(name, side, 0, 0)])
  job.pair(side.axis).likeness = likeness
  tab = tab_with(job)
  tab.click("Matches")

  (own, mirrored, identical) = stray_words(side)
  wanted = if likeness == :mirrored { mirrored } else { identical }
  expect tab.texts(css(".stray p"))
    == ["{subject} 12 on the {own} has no partner. It needs one on the {wanted}."]
}

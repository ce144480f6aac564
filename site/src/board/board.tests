import test_tabs { css, open_tab, role, wait }

with test_tabs

test "the board has a tile for each figure and each side that's left out" {
  tab = open_tab("/")
  expect tab.texts(css(".middle h2")) == ["7 figures"]
  expect tab.texts(css(".legend")) == [
    "FIG. 1 Perspective",
    "FIG. 2 Front",
    "FIG. 3 Right side",
    "FIG. 4 Top",
    "FIG. 5 Cutaway",
    "FIG. 6 Moved position",
    "FIG. 7 Enlarged detail",
    "No rear view Plain",
    "No left side view Mirrors right",
    "No bottom view Plain",
  ]
}

test "the sketches carry their numerals, the section line and the enlarged area" {
  tab = open_tab("/")
  by_figure = ["12 14 18 20", "12 14 5 5", "16", "20", "22 24 26 A", "12 14", "24"]
  expect tab.texts(css(".tile:not(.left-out) text")).join(" ") == by_figure.join(" ")
  expect tab.count(css(".middle .ink-plane")) == 1
  expect tab.count(css(".middle .ink-phantom")) == 3
}

test "picking a view turns the box to it and explains it, until it's picked again" {
  tab = open_tab("/")
  tab.click("No rear view Plain")
  wait(100ms)
  tab.click("No bottom view Plain")
  wait(1s)
  expect tab.texts(css(".ink-side_name")) == ["front", "right", "bottom"]
  expect tab.texts(css(".explanation")) == ["The bottom carries no features."]
  expect tab.count(css(".ink-lit")) == 1

  tab.click("No bottom view Plain")
  wait(1s)
  expect tab.texts(css(".ink-side_name")) == ["front", "right", "top"]
  expect tab.count(css(".ink-lit")) == 0
}

test "the box turns while it's dragged, and not afterward" {
  tab = open_tab("/")
  tab.point_at(role(:img, "The box"), -50, 0)
  tab.pointer_down()
  tab.point_at(role(:img, "The box"), 50, 0)
  tab.pointer_up()
  tab.point_at(role(:img, "The box"), -50, 0)
  expect tab.texts(css(".ink-side_name")) == ["front", "left", "top"]
}

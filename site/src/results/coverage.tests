import test_tabs { css, open_tab }
import ../page_helpers { add_feature, bare_box }

with test_tabs

test "each feature is listed with the figures that show it" {
  tab = open_tab("/")
  tab.click("Padlock")
  expect tab.texts(css(".coverage tbody tr")) == [
    "grip 12 Front, middle left FIG. 2",
    "grip 14 Rear, middle left FIG. 1",
    "shackle 16 Top, center FIGS. 1, 3, 6",
    "keyway 18 Bottom, center FIGS. 4, 8",
    "locking cam 20 Inside, middle third, upper center FIGS. 5, 7",
    "cylinder 22 Inside, middle third, lower center FIGS. 5, 7",
    "spring 24 Inside, middle third, middle left FIGS. 5, 7",
  ]
  tab.click("New")
  expect tab.is_visible("No features have been added yet.")
}

test "the highest numeral is used again once its feature is removed" {
  tab = bare_box()
  tab.click("Sides")
  for name in ["lid", "knob"] { add_feature(tab, name, "front, center") }
  tab.click("Remove knob 14")
  add_feature(tab, "hinge", "front, center")
  expect tab.texts(css(".coverage tbody tr"))
    == ["lid 12 Front, center FIGS. 1, 2", "hinge 14 Front, center FIGS. 1, 2"]
}

import test_tabs { BrowserTab, css, open_tab }
import ../page_helpers { add_feature, bare_box, offers, open_text, remarks_on, save_text, tab_with }
import ../rules/helpers { button_box, job_with, moving, outside }

with test_tabs

const shackle = "Separate figure for shackle 16"

fn lean_padlock() -> BrowserTab {
  tab = open_tab("/")
  tab.click("Padlock")
  tab.click("Lean set")
  tab.click("Motion")
  tab
}

test "only the lean set has ticks, and only for the parts that move" {
  tab = lean_padlock()
  expect tab.texts(css(".features label")) == ["Separate figure", "Separate figure"]
  tab.click(shackle)
  tab.click("Full set")
  expect tab.count(css(".features label")) == 0
  tab.click("Lean set")
  expect tab.is_checked(shackle)
}

test "a tick brings back the moved view and its parent, and can be undone" {
  tab = lean_padlock()
  expect offers(tab) == ["8 figures for 325.00", "5 figures for 215.00"]
  before = tab.texts(css(".caption"))
  tab.click(shackle)
  expect offers(tab) == ["8 figures for 325.00", "7 figures for 290.00"]
  captions = tab.texts(css(".caption"))
  expect captions[0] == "FIG. 1 is a rear, top and right side perspective view of the padlock."
  expect captions[2] == "FIG. 3 is a top plan view of the padlock."
  expect captions[5] == "FIG. 6 is a view similar to FIG. 3, with the shackle open."
  expect tab.texts(css(".tile:nth-of-type(3) text.ink-marking")) == ["5", "5"]
  expect tab.count(css(".tile:nth-of-type(1) .ink-phantom")) == 0
  expect tab.texts(css(".remark")) == ["Taken from this corner to show the features on the rear."]

  tab.click(each("Undo", shackle))
  expect tab.texts(css(".caption")) == before and not tab.is_checked(shackle)
}

test "the choice and the tick outlast a reload, and are saved in the file" {
  tab = lean_padlock()
  tab.click(shackle)
  if each(false, true) {
    saved = save_text(tab)
    tab.click("New")
    tab.click("Replace")
    open_text(tab, saved)
  } else {
    tab.reload()
  }

  tab.click("Motion")
  expect tab.is_checked(shackle) and tab.texts(css(".total")) == ["290.00"]
}

test "a tick lasts through another motion, and goes when the part stays put" {
  tab = lean_padlock()
  before = tab.texts(css(".caption"))
  tab.click(shackle)
  tab.type("How shackle 16 moves", "Comes off")
  expect tab.is_checked(shackle)
  for motion in ["Stays put", "Swings open"] { tab.type("How shackle 16 moves", motion) }
  expect not tab.is_checked(shackle) and tab.texts(css(".caption")) == before
}

test "an unsaved change survives a tick, and saving it doesn't bring back one that has gone" {
  tab = lean_padlock()
  is_ticked_first = each(false, true)
  if is_ticked_first { tab.click(shackle) }
  for button in ["Sides", "Top", "Change shackle 16"] { tab.click(button) }
  tab.type("Name", "hasp")
  tab.click("Motion")
  if is_ticked_first {
    for motion in ["Stays put", "Swings open"] { tab.type("How shackle 16 moves", motion) }
  } else {
    tab.click(shackle)
  }

  for button in ["Sides", "Save", "Motion"] { tab.click(button) }
  expect tab.is_checked("Separate figure for hasp 16") != is_ticked_first
}

test "a tick on a mirror image counts for its partner, and the sides still match" {
  tab = tab_with(button_box())
  for button in ["Lean set", "Motion", "Separate figure for button 16"] { tab.click(button) }
  expect offers(tab) == ["6 figures for 230.00", "4 figures for 155.00"]
  expect tab.texts(css(".caption")) == [
    "FIG. 1 is a front, top and left side perspective view of the invention.",
    "FIG. 2 is a right side elevation view of the invention, the left side being a mirror image thereof.",
    "FIG. 3 is a bottom plan view of the invention. The broken lines show the battery removed.",
    "FIG. 4 is a view similar to FIG. 2, with the button pressed.",
  ]
}

test "a fourth motion on one side crowds the broken lines out of FIG. 1" {
  job = job_with([
    moving(outside("knob", :front, 0, 0), :turns),
    moving(outside("key", :front, 1, 0), :presses),
    moving(outside("flap", :front, 2, 0), :opens),
    outside("tray", :front, 1, 2),
  ])
  tab = tab_with(job)
  for button in ["Lean set", "Motion"] { tab.click(button) }
  expect offers(tab)[1] == "1 figure for 40.00"
  expect tab.texts(css(".caption"))[0]
    .ends_with(". The broken lines show the knob turned, the key pressed and the flap open.")

  tab.type("How tray 18 moves", "Slides out")
  expect offers(tab)[1] == "3 figures for 115.00"
  expect not tab.has_text(css(".caption"), "broken lines")
  expect remarks_on(tab, 3) == ["Too crowded for broken lines."]
}

test "in the lean set, a port counts as visible behind a door that swings open" {
  tab = bare_box()
  tab.click("Sides")
  for name in ["door", "port"] { add_feature(tab, name, "front, center") }
  tab.click("Motion")
  tab.type("How door 12 moves", "Swings open")
  expect offers(tab) == ["3 figures for 115.00", "1 figure for 40.00"]
  tab.click("Lean set")
  expect tab.texts(css(".caption")) == [
    "FIG. 1 is a front, top and right side perspective view of the invention. The broken lines show the door open.",
  ]
  expect tab.texts(css(".coverage tbody tr"))
    == ["door 12 Front, center FIG. 1", "port 14 Front, center FIG. 1"]
}

test "the ticks and the choice fit a phone, even at the highest rate" {
  set_time_limit(120s)
  tab = lean_padlock()
  tab.type("Price per outside view", "1000000000")
  tab.press("enter")
  for width in [360, 641, 1050] {
    tab.resize(width, 740)
    expect not tab.overflows_horizontally(css("html, .masthead button, .features label"))
  }
}

import json
import test_tabs { BrowserTab, css, open_tab, wait }
import ./page_helpers { expect_price, open_text, save_text }

with test_tabs

test "a new job is a bare box, whose name goes into the caption" {
  tab = open_tab("/")
  tab.click("Start with a bare box")
  expect tab.is_focused(css("#title"))
  tab.type(css("#title"), "stool")
  expect tab.texts(css(".caption"))
    == ["FIG. 1 is a front, top and right side perspective view of the stool."]
  expect tab.count(css(".reason")) == 6
}

test "someone's own work is only replaced if they agree, and Undo brings it back" {
  tab = open_tab("/")
  tab.type(css("#title"), "stool")
  tab.click("Padlock")
  tab.click("Cancel")
  expect tab.value(css("#title")) == "stool"
  tab.click("Padlock")
  tab.click("Replace")
  expect tab.value(css("#title")) == "padlock"
  tab.click("Undo")
  expect tab.value(css("#title")) == "stool"
}

test "the warning doesn't promise an Undo that another tab would take away" {
  (first, second) = (open_tab("/"), open_tab("/"))
  first.type(css("#title"), "stool")
  first.click("New")
  expect first.has_text(css("dialog"), "until you leave the page or make a change in another tab.")
  first.click("Replace")
  wait(1s)
  second.type(css("#title"), "ladder")
  wait(1s)
  expect first.is_disabled("Undo")
}

test "a saved file opens as the same job" {
  tab = open_tab("/")
  tab.click("Instant camera")
  captions = tab.texts(css(".caption"))
  saved = save_text(tab)
  tab.click("New")
  open_text(tab, saved)
  expect tab.texts(css(".caption")) == captions
}

test "a long title is cut short in the file's name, and stays whole in the file" {
  (letter, typed, kept) = each(("a", 500, 200), ("あ", 78, 66))
  tab = open_tab("/")
  tab.click("New")
  tab.paste(css("#title"), letter.repeat(typed))
  saved = save_text(tab)
  expect tab.downloads().map(it => it.name) == ["{letter.repeat(kept)}.views.json"]
  tab.click("Padlock")
  tab.click("Replace")
  open_text(tab, saved)
  expect tab.value(css("#title")) == letter.repeat(typed)
}

test "a file is named after a short title, or else is called job" {
  (button, name) = each(("Padlock", "padlock.views.json"), ("New", "job.views.json"))
  tab = open_tab("/")
  tab.click(button)
  tab.click("Save file")
  expect tab.downloads().map(it => it.name) == [name]
}

test "a file that isn't a job changes nothing" {
  tab = open_tab("/")
  open_text(tab, each("\{}", "", `{"title":"x"}`))
  expect tab.is_visible("That isn't a job that was saved from this page.")
  expect tab.is_visible("7 figures")
}

// Opens the sharpener's file, with one piece of its text changed.
fn open_edited(tab: BrowserTab, piece: Str, replacement: Str) {
  open_text(tab, json.encode(examples.sharpener()).replace(piece, replacement))
}

test "a feature can be added to a file that has the highest numeral there is" {
  tab = open_tab("/")
  open_edited(tab, "26", "9223372036854775807")
  tab.click("Inside")
  tab.type("New feature", "fan")
  tab.click("Add")
  tab.reload()
  tab.click("Inside")
  expect tab.texts(css(".numeral")) == ["22", "24", "26", "9223372036854775807"]
}

test "a file is refused if it holds what the forms wouldn't give" {
  (piece, replacement) = each(
    ("motor", ""),
    ("motor", " "),
    ("motor", `motor.\nFIG. 9 is free`),
    ("pencil sharpener", `pencil\nsharpener`),
    (`"numeral":12`, `"numeral":10`),
    (`"numeral":12,`, ""),
    (`"requested":`, `"corner":"rear_top","requested":`),
  )
  tab = open_tab("/")
  tab.click("Padlock")
  open_edited(tab, piece, replacement)
  expect tab.is_visible("That isn't a job that was saved from this page.")
  expect tab.value(css("#title")) == "padlock"
}

// Saves the instant camera and opens the padlock. Returns the text of the camera's file.
fn put_camera_away(tab: BrowserTab) -> Text {
  tab.click("Instant camera")
  saved = save_text(tab)
  tab.click("Padlock")
  saved
}

fn expect_refused(tab: BrowserTab, text: Str) {
  open_text(tab, text)
  expect tab.is_visible("That isn't a job that was saved from this page.")
  expect tab.value(css("#title")) == "padlock"
  expect_price(tab, "8 figures", "325.00")
}

test "a file with a damaged or added key is refused, and the open job stays" {
  (piece, replacement) = each(
    (`"motion"`, `"motiom"`),
    (`"all"`, `"alk"`),
    (`"likeness"`, `"likenes"`),
    (`"requested"`, `"cornor":"rear_top_left","requested"`),
    (`"row"`, `"note":"x","row"`),
  )
  tab = open_tab("/")
  (before, after) = put_camera_away(tab).cut_text(piece)
  expect_refused(tab, "{before}{replacement}{after else panic("the file has no such key")}")
}

test "another program's file isn't opened as an empty job" {
  tab = open_tab("/")
  tab.click("Padlock")
  expect_refused(tab, `{"title":"My site","features":{"darkMode":true}}`)
}

test "a file opens with its keys in any order or spacing, and without those that came later" {
  tab = open_tab("/")
  saved = put_camera_away(tab)
  var sorted = json.parse(saved).tree()
  sorted.sort()
  early = saved.replace(`,"is_lean":false`, "").replace(`,"is_separate":false`, "")
  expect sorted.json() != saved and not early.contains("is_lean") and not early.contains("is_sep")

  open_text(tab, each(saved, sorted.json(), json.pretty(saved), early))
  expect_price(tab, "10 figures", "430.00")
}

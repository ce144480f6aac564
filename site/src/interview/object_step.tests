import test_tabs { BrowserTab, css, open_tab, wait }
import ../page_helpers { offers, open_text, save_text, store_job, tab_with }
import ../rules/box { Side }
import ../rules/features { Features }
import ../rules/helpers { job_with, moving, outside }
import ../rules/job { Job }

with test_tabs

const choice = "FIG. 1 is taken from"

fn chosen(tab: BrowserTab) -> List<Text> { tab.texts(css("#interview option:checked")) }

fn captions(tab: BrowserTab) -> List<Text> { tab.texts(css(".caption")) }

test "a name that's pasted with a line break stays on one line" {
  tab = open_tab("/")
  tab.click("New")
  tab.paste(css("#title"), "folding\nstool")
  expect tab.value(css("#title")) == "folding stool"
  expect tab.texts(css(".caption"))[0].ends_with("of the folding stool.")
}

test "a slider reshapes the box, and its moves are undone together" {
  tab = open_tab("/")
  front = css(".tile:nth-of-type(2) .ink-body")
  tab.type("Width", "6")
  tab.type("Width", "4")
  expect tab.attribute(front, "points") == "-26.5,-53.0 26.5,-53.0 26.5,53.0 -26.5,53.0 -26.5,-53.0"
  tab.click("Undo")
  expect tab.value("Width") == "7" and tab.is_disabled("Undo")
}

test "the choice offers Automatic, and then the eight corners" {
  expect open_tab("/").texts(css("#interview option")) == [
    "Automatic",
    "Front, top and right side",
    "Front, top and left side",
    "Front, bottom and right side",
    "Front, bottom and left side",
    "Rear, top and right side",
    "Rear, top and left side",
    "Rear, bottom and right side",
    "Rear, bottom and left side",
  ]
}

test "the camera's caption, sketch, table and box follow its corner" {
  tab = open_tab("/")
  tab.click("Instant camera")
  expect chosen(tab) == ["Automatic"]
  before = captions(tab)
  tab.type(choice, "Rear, top and left side")
  expect captions(tab)[0]
    == "FIG. 1 is a rear, top and left side perspective view of the instant camera."
  expect tab.texts(css(".tile:nth-of-type(1) text")) == ["16", "20", "22"]
  expect before.size == 10 and captions(tab)[1..] == before[1..]
  expect tab.texts(css(".total")) == ["430.00"]
  rows = tab.texts(css(".coverage tbody tr"))
  expect rows[0] == "lens 12 Front, center FIGS. 2, 8"
  expect rows[2] == "film door 16 Rear, center FIGS. 1, 3, 9"
  tab.click("FIG. 1 Perspective")
  wait(1s)
  expect tab.texts(css(".ink-side_name")) == ["rear", "left", "top"]
}

fn camera_from_the_rear() -> BrowserTab {
  tab = open_tab("/")
  tab.click("Instant camera")
  tab.type(choice, "Rear, top and left side")
  tab
}

test "from the rear, the lean camera keeps its front in place of its rear" {
  tab = camera_from_the_rear()
  tab.click("Lean set")
  expect offers(tab)[1] == "7 figures for 320.00" and captions(tab).size == 7
  expect captions(tab)[0].ends_with(". The broken lines show the film door open.")
  expect captions(tab)[1]
    == "FIG. 2 is a front elevation view of the instant camera. The broken lines show the lens slid out."
  expect tab.texts(css(".reason"))[0] == "The rear is shown in FIG. 1."
}

test "a corner can save the second perspective or move it, and each choice is undone in turn" {
  parts = [outside("socket", :rear), moving(outside("battery", :bottom), :detaches)]
  tab = tab_with(Job { ..Job(), features: Features.of(parts) })
  expect offers(tab) == ["4 figures for 155.00", "2 figures for 80.00"]
  tab.click("Lean set")

  rear_view = "a rear, bottom and right side perspective view of the invention. "
    + "The broken lines show the battery removed."
  tab.type(choice, "Rear, bottom and right side")
  expect offers(tab) == ["4 figures for 155.00", "1 figure for 40.00"]
  expect captions(tab) == ["FIG. 1 is {rear_view}"]
  tab.type(choice, "Front, top and left side")
  expect offers(tab)[1] == "2 figures for 80.00" and captions(tab)[1] == "FIG. 2 is {rear_view}"

  for earlier in ["Rear, bottom and right side", "Automatic"] {
    tab.click("Undo")
    expect chosen(tab) == [earlier]
  }
}

fn results_of_both_sets(tab: BrowserTab) -> List<Text> {
  var seen = List<Text>()
  for set in ["Lean set", "Full set"] {
    tab.click(set)
    seen += tab.texts(css(".results"))
  }

  seen
}

test "the sharpener from below has no remark, and Automatic puts everything back" {
  tab = open_tab("/")
  before = results_of_both_sets(tab)
  tab.type(choice, "Front, bottom and left side")
  expect tab.count(css(".remark")) == 0
  expect offers(tab) == ["7 figures for 290.00", "5 figures for 215.00"]
  tab.click("Lean set")
  expect tab.texts(css(".tile:not(.left-out) .legend")) == [
    "FIG. 1 Perspective",
    "FIG. 2 Right side",
    "FIG. 3 Top",
    "FIG. 4 Cutaway",
    "FIG. 5 Enlarged detail",
  ]
  expect captions(tab)[0].ends_with(". The broken lines show the shavings drawer slid out.")
  expect captions(tab)[3].contains(" taken along line 4–4 of FIG. 3,")

  tab.type(choice, "Automatic")
  expect results_of_both_sets(tab) == before
  expect tab.texts(css(".remark"))
    == ["Taken from this corner to show the features on the left side."]
}

test "from the right, the table still has a figure for the sharpener's left vent" {
  tab = open_tab("/")
  tab.type(choice, "Front, top and right side")
  expect offers(tab) == ["8 figures for 330.00", "5 figures for 215.00"]
  expect tab.texts(css(".coverage tbody tr"))[3] == "vent 18 Left side, middle left FIG. 4"
  tab.click("Lean set")
  expect tab.texts(css(".coverage tbody tr"))[3] == "vent 18 Left side, middle left FIG. 3"
}

test "in either set, the choice, the caption, the sketch and the box have the same three sides" {
  sides = Side.all.map(side => outside("pip", side))
  tab = tab_with(Job { ..job_with(sides), is_lean: each(false, true) })
  for words in tab.texts(css("#interview option"))[1..] {
    tab.type(choice, words)
    tab.click("FIG. 1 Perspective")
    wait(1s)
    named = Side.all.filter(side => words.lower_ascii().contains(side.name))
    expect captions(tab)[0] == "FIG. 1 is a {words.lower_ascii()} perspective view of the gadget."
    expect tab.texts(css(".tile:nth-of-type(1) text")) == named.map(it => "{12 + 2 * Int(it)}")
    expect tab.texts(css(".ink-side_name")) == named.map(it => "{it.name}")
  }
}

test "a new corner lets go of FIG. 1's card, and the box follows when it's picked again" {
  tab = camera_from_the_rear()
  tab.click("FIG. 1 Perspective")
  tab.type(choice, "Front, bottom and right side")
  wait(1s)
  expect tab.count(css(".tile[aria-pressed=true]")) == 0
  expect tab.texts(css(".ink-side_name")) == ["rear", "left", "top"]
  tab.click("FIG. 1 Perspective")
  wait(1s)
  expect tab.texts(css(".ink-side_name")) == ["front", "right", "bottom"]
}

test "the corner lasts through another answer, and a reload or a file" {
  tab = camera_from_the_rear()
  tab.type(css("#title"), "toy camera")
  if each(true, false) {
    tab.reload()
  } else {
    saved = save_text(tab)
    tab.click("New")
    tab.click("Replace")
    open_text(tab, saved)
  }

  expect chosen(tab) == ["Rear, top and left side"]
  expect captions(tab)[0]
    == "FIG. 1 is a rear, top and left side perspective view of the toy camera."
}

// The page saved this before the corner could be chosen.
const old_file = `{"title":"tin","features":{"all":[{"numeral":12,"name":"lid","place":{"outside":["top",{"column":1,"row":1}]},"shape":"round","is_small":false,"motion":"opens","is_separate":false}]},"depth":{"distance":8},"width":{"distance":8},"height":{"distance":8},"requested":[],"is_lean":true}`

test "an example, a new job and an old file start as Automatic" {
  tab = camera_from_the_rear()
  (button, title) = each(("Padlock", "padlock"), ("Start with a bare box", ""), ("Open", "tin"))
  if button == "Open" { open_text(tab, old_file) } else { tab.click(button) }
  tab.click("Replace")
  expect tab.value(css("#title")) == title and chosen(tab) == ["Automatic"]
}

test "a choice that a tab turns down, for being out of date, isn't left showing" {
  tab = open_tab("/")
  store_job(tab, examples.padlock(), is_heard: false)
  tab.type(choice, "Rear, top and left side")
  expect tab.value(css("#title")) == "padlock" and chosen(tab) == ["Automatic"]
}

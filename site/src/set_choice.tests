import test_tabs { BrowserTab, css, open_tab }
import ./page_helpers { expect_list_to_be_copied, offers, open_text, tab_with }
import ./rules/captions { caption, reason }
import ./rules/helpers { button_box, loose_job }
import ./rules/job { Job }
import ./rules/lean { plan_both_sets }

with test_tabs

fn chosen(tab: BrowserTab) -> List<Text> { tab.texts(css(".masthead [aria-pressed=true]")) }

// The number of parts in broken lines in each figure's sketch, if none is a grille.
fn broken_lines(tab: BrowserTab) -> List<Int> {
  List.filled_by(tab.count(css(".caption")), at => {
    tab.count(css(".tile:nth-of-type({at + 1}) .ink-phantom"))
  })
}

test "both sets are offered at every step, at the illustrator's own rates" {
  tab = open_tab("/")
  for step in ["Object", "Sides", "Matches", "Inside", "Motion"] {
    tab.click(step)
    expect offers(tab) == ["7 figures for 290.00", "5 figures for 215.00"]
  }

  tab.type("Price per outside view", "100")
  tab.press("enter")
  expect offers(tab) == ["7 figures for 530.00", "5 figures for 395.00"]
}

test "the sketches, the list, the reasons, the table, the price and the copy follow the choice" {
  tab = open_tab("/")
  tab.click("Lean set")
  expect chosen(tab) == ["Lean set 5 figures for 215.00"] and tab.is_visible("5 figures")
  expect tab.texts(css(".legend")) == [
    "FIG. 1 Perspective",
    "FIG. 2 Front",
    "FIG. 3 Right side",
    "FIG. 4 Cutaway",
    "FIG. 5 Enlarged detail",
    "No rear view Plain",
    "No left side view Mirrors right",
    "No top view In FIG. 1",
    "No bottom view Plain",
  ]
  expect broken_lines(tab) == [0, 1, 0, 0, 0]
  expect tab.texts(css(".tile:nth-of-type(2) text.ink-marking")) == ["4", "4"]

  (captions, reasons) = (tab.texts(css(".caption")), tab.texts(css(".reason")))
  expect captions[1].ends_with(". The broken lines show the shavings drawer slid out.")
  expect reasons[2] == "The top is shown in FIG. 1."
  expect tab.texts(css(".coverage tbody tr"))[4] == "ready light 20 Top, lower center FIG. 1"
  expect tab.texts(css(".subtotal, .total")) == ["215.00", "120.00", "65.00", "0.00", "30.00"]
  expect_list_to_be_copied(tab)
}

test "a side that's drawn anyway can take another's place, and each choice is undone in turn" {
  tab = open_tab("/")
  full = tab.texts(css(".caption"))
  tab.click("Lean set")
  lean = tab.texts(css(".caption"))
  tab.click("Draw anyway: top")
  expect tab.texts(css(".caption")) == [
    "{full[0]} The broken lines show the shavings drawer slid out.",
    "FIG. 2 is a right side elevation view of the electric pencil sharpener, the left side being a mirror image thereof.",
    "FIG. 3 is a top plan view of the electric pencil sharpener.",
    "FIG. 4 is a sectional view taken along line 4–4 of FIG. 3, showing the helical cutter, the stop switch and the motor.",
    "FIG. 5 is an enlarged view of area A of FIG. 4, showing the stop switch.",
  ]
  expect tab.texts(css(".reason"))[0] == "The front is shown in FIG. 1."
  expect broken_lines(tab) == [1, 0, 0, 0, 0]

  for earlier in [lean, full] {
    tab.click("Undo")
    expect tab.texts(css(".caption")) == earlier
  }
}

test "the lean camera keeps both of the sides that don't match" {
  tab = open_tab("/")
  tab.click("Instant camera")
  tab.click("Lean set")
  expect offers(tab) == ["10 figures for 430.00", "7 figures for 320.00"]
  expect tab.texts(css(".caption"))[..5] == [
    "FIG. 1 is a front, top and right side perspective view of the instant camera. The broken lines show the lens slid out.",
    "FIG. 2 is a rear elevation view of the instant camera. The broken lines show the film door open.",
    "FIG. 3 is a right side elevation view of the instant camera.",
    "FIG. 4 is a left side elevation view of the instant camera.",
    "FIG. 5 is a sectional view taken along line 5–5 of FIG. 2, showing the film pack and the rollers.",
  ]
  expect tab.texts(css(".reason"))[0] == "The front is shown in FIG. 1."
}

test "a second perspective has a card of its own, at the outside rate" {
  tab = tab_with(button_box())
  tab.click("Lean set")
  expect offers(tab) == ["6 figures for 230.00", "2 figures for 80.00"]
  expect tab.texts(css(".tile:nth-of-type(2) text")) == ["14", "18"]
  expect broken_lines(tab) == [0, 2]
  tab.click("No bottom view In FIG. 2")
  expect tab.texts(css(".explanation")) == ["The bottom is shown in FIG. 2."]
}

// The page saved this before there was a lean set.
const old_file = `{"title":"tin","features":{"all":[{"numeral":12,"name":"lid","place":{"outside":["top",{"column":1,"row":1}]},"shape":"round","is_small":false,"motion":"opens"}]},"depth":{"distance":8},"width":{"distance":8},"height":{"distance":8},"requested":[]}`

test "a new job, an example and an old file start as the full set" {
  tab = open_tab("/")
  tab.click("Lean set")
  (button, full) = each(
    ("New", "1 figure for 40.00"),
    ("Padlock", "8 figures for 325.00"),
    ("Open", "3 figures for 115.00"),
  )
  if button == "Open" { open_text(tab, old_file) } else { tab.click(button) }
  tab.click("Replace")
  expect chosen(tab) == ["Full set {full}"]
}

test "a lean job's page has that set's captions, reasons and features" {
  job = Job { ..loose_job(u32(each(0..20))), is_lean: true }
  lean = plan_both_sets(job).lean
  tab = tab_with(job)
  expect tab.texts(css(".caption")) == lean.figures.all.map(it => caption(job, lean, it))
  expect tab.texts(css(".reason")) == lean.omissions.map(it => reason(lean, it))
  expect broken_lines(tab) == lean.figures.all.map(figure => match figure.view {
    :moved(surface) => job.features.all.count(part => part.moves() and surface.has(part))
    else => lean.in_broken_lines(job.features.all, figure.view).size
  })

  rows = tab.texts(css(".coverage tbody tr"))
  for at, feature in job.features.all {
    numbers = lean.figures.showing(feature).map(it => "{it.number}")
    expect rows[at].ends_with(". {numbers.join(", ")}")
  }
}

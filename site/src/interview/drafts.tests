import random
import test_tabs { BrowserTab, css, open_tab, role, wait }
import ../page_helpers { store_job, stored_text }
import ../rules/examples
import ../rules/helpers { outside, small }
import ../rules/job { Job }
import ../rules/job_file { read_file }
import ../rules/wording { capitalized }
import ./interview { Step }

with test_tabs

test "a half-filled form survives a change of step and of side" {
  tab = open_tab("/")
  tab.click("Sides")
  tab.type("New feature", "foot")
  tab.click("front, lower right")
  tab.click("Inside")
  tab.click("Sides")
  tab.click("Bottom")
  tab.click("Add")
  expect tab.texts(css(".summary")) == ["foot bottom, lower right"]
}

test "the form for a new feature follows the chosen side, until another job is opened" {
  tab = open_tab("/")
  pressed = css(".side-picker [aria-pressed=true]")
  tab.click("Sides")
  tab.type("New feature", "foot")
  tab.click("front, lower right")
  for (side, words) in [
    ("Front", "Seen as you face the front."),
    ("Rear", "Seen as you face the rear."),
    ("Right", "The front is at the left edge."),
    ("Left", "The front is at the right edge."),
    ("Top", "The front is at the lower edge."),
    ("Bottom", "The front is at the upper edge."),
  ] {
    tab.click(side)
    expect tab.texts(css(".finish small")) == [words]
  }

  tab.click("Motion")
  tab.click("Return to the form for the new feature “foot”")
  expect tab.texts(pressed) == ["Bottom plain"]
  expect tab.value("New feature") == "foot" and tab.is_checked("bottom, lower right")

  for button in ["Object", "Padlock", "Sides"] { tab.click(button) }
  expect tab.texts(pressed) == ["Front 1"]
  expect tab.value("New feature") == "" and tab.is_checked("front, center")
  expect tab.count(css(".unfinished p")) == 0
}

test "a change that's canceled is forgotten" {
  tab = open_tab("/")
  tab.click("Inside")
  tab.click("Change motor 26")
  tab.type("Name", "engine")
  tab.click("Cancel")
  tab.click("Change motor 26")
  expect tab.value("Name") == "motor"
}

test "a change that isn't saved is still in its form after Next and Back" {
  tab = open_tab("/")
  tab.click("Inside")
  tab.click("Change motor 26")
  tab.type("Name", "drive motor")
  tab.click("Next")
  tab.click("Back")
  expect tab.is_visible("Name") and tab.value("Name") == "drive motor"
}

test "a new feature that wasn't added has a notice, and isn't counted or copied" {
  tab = open_tab("/")
  tab.click("Inside")
  tab.type("New feature", "fuse")
  tab.click("Next")
  expect tab.texts(css(".unfinished p"))
    == ["The new feature “fuse” hasn't been added, so it isn't counted."]
  expect tab.is_visible("7 figures")
  tab.click("Copy as text")
  expect tab.copied() is some(text) and not text.contains("fuse")

  tab.click("Return to the form for the new feature “fuse”")
  expect tab.is_focused("New feature") and tab.value("New feature") == "fuse"
  tab.type("New feature", each("", "  ", "\u{200b}"))
  expect tab.count(css(".unfinished p")) == 0
}

// Three of the sharpener's features, which are listed in different places.
table Part   | numeral: Int | side: Side? {
  right_vent | 16           | Side.right
  left_vent  | 18           | Side.left
  motor      | 26           | none
}

type Act =
  | visit(Step)
  | look_at(Side)
  | retype(Part)
  | save(Part)
  | cancel(Part)
  | remove(Part)
  | choose_motion(Part)
  | change_in_another_tab(Part)
  | mend_a_match
  | undo
  | redo
  | open_another_job
  | return_to_each_form

// Each act is here at least once, and those that fill a form or bring a feature back come oftener.
fn shuffled_acts(seed: Int) -> List<Act> {
  var acts = Step.all.map(step => Act.visit(step)) + Side.all.map(side => Act.look_at(side))
  for part in Part.all {
    acts += [:save(part), :cancel(part), :remove(part), :choose_motion(part)]
    acts += [:retype(part), :retype(part), :retype(part), :change_in_another_tab(part)]
    acts += [:mend_a_match, :undo, :undo, :redo]
  }

  acts += [:open_another_job, :return_to_each_form]
  var rng = random.new(seed)
  rng.shuffle(edit acts)
  acts
}

// What the forms should hold: a name for each numeral, and the names of the two new features.
data Typed { changes: Map<Int, Text> = Map(), new_names: List<Text> = [] }

fn stored_job(tab: BrowserTab) -> Job {
  text = stored_text(tab) else return examples.sharpener()
  read_file(text) else panic("the page stored a job that it can't read")
}

fn feature_of(job: Job, numeral: Int) -> Feature? {
  job.features.all.first_where(it => it.numeral == numeral)
}

fn go_to_list(tab: BrowserTab, side: Side?) {
  tab.click(if side is none { "Inside" } else { "Sides" })
  if side is some(own) { tab.click(capitalized(own.name)) }
}

// Takes one step on the page, and in the model. A step that can't be taken now is passed over.
fn perform(tab: BrowserTab, edit typed: Typed, act: Act) {
  before = stored_job(tab)
  match act {
    :visit(step) => tab.click(step.label)
    :look_at(side) => go_to_list(tab, side)
    :retype(part) => if feature_of(before, part.numeral) is some(feature) {
      go_to_list(tab, part.side)
      if not tab.is_visible("Name") { tab.click("Change {feature.name} {part.numeral}") }
      name = "{typed.changes.get(part.numeral) else feature.name}s"
      tab.type("Name", name)
      typed.changes[part.numeral] = name
    }
    :save(part) => if typed.changes.swap_remove(part.numeral) is some(name) {
      go_to_list(tab, part.side)
      tab.click("Save")
      expect feature_of(stored_job(tab), part.numeral)
        == feature_of(before, part.numeral).map(it => Feature { ..it, name })
    }
    :cancel(part) => if typed.changes.swap_remove(part.numeral) is not none {
      go_to_list(tab, part.side)
      tab.click("Cancel")
    }
    :remove(part) => if feature_of(before, part.numeral) is some(feature) {
      go_to_list(tab, part.side)
      if not tab.is_visible("Name") { tab.click("Remove {feature.name} {part.numeral}") }
    }
    :choose_motion(part) => if feature_of(before, part.numeral) is some(feature) {
      tab.click("Motion")
      motion = if feature.moves() { "Stays put" } else { "Turns" }
      tab.type("How {feature.name} {part.numeral} moves", motion)
    }
    :change_in_another_tab(part) => if feature_of(before, part.numeral) is some(feature) {
      var newer = copy before
      newer.features.update(Feature { ..feature, is_small: not feature.is_small })
      store_job(tab, newer)
    }
    :mend_a_match => {
      tab.click("Matches")
      if tab.texts(css(".stray button")).first() is some(button) { tab.click(button) }
    }
    :undo => if tab.is_enabled("Undo") { tab.click("Undo") }
    :redo => if tab.is_enabled("Redo") { tab.click("Redo") }
    :open_another_job => {
      tab.click("Object")
      tab.click("Electric pencil sharpener")
      if tab.is_visible("Replace") { tab.click("Replace") }
      typed = Typed {}
    }
    :return_to_each_form => for at, name in typed.names() {
      tab.click(css(".unfinished > :nth-child({at + 1}) button"))
      field = if at < typed.changes.size { "Name" } else { "New feature" }
      expect tab.is_focused(field) and tab.value(field) == name
    }
  }

  after = stored_job(tab)
  if act is :visit(_) | :look_at(_) | :retype(_) | :cancel(_) | :return_to_each_form {
    expect after == before
  }

  if act is not :choose_motion(_) {
    typed.changes.retain((numeral, _) => feature_of(after, numeral) == feature_of(before, numeral))
  }
}

// The names that the forms hold, in the order of their notices.
fn Typed.names(self) -> List<Text> {
  Part.all.filter_map(part => @changes.get(part.numeral)) + @new_names
}

test "what's typed lasts until it is settled or out of date, and has a notice" {
  set_time_limit(120s)
  tab = open_tab("/")
  var typed = Typed { new_names: ["foot", "fuse"] }
  for at, side in [some(Side.bottom), none] {
    go_to_list(tab, side)
    tab.paste("New feature", typed.new_names[at])
  }

  for act in Part.all.map(part => Act.retype(part)) + shuffled_acts(each(0..8)) {
    perform(tab, edit typed, act)
    notices = tab.texts(css(".unfinished p"))
    expect notices.size == typed.names().size
    for at, name in typed.names() { expect notices[at].contains("“{name}”") }
  }
}

test "every field of a change lasts through a visit to any step and any side" {
  tab = open_tab("/")
  go_to_list(tab, :right)
  tab.click("Change vent 16")
  tab.type("Name", "fan")
  tab.click(css(`li [aria-label="right side, upper left"]`))
  tab.type(css("li select"), "Tall")
  tab.click(css("li [type=checkbox]"))
  for step in Step.all { tab.click(step.label) }
  for side in Side.all { go_to_list(tab, side) }
  expect stored_job(tab) == examples.sharpener()

  go_to_list(tab, :right)
  expect tab.is_visible(role(:button, "Save"))
  tab.click("Save")
  expect feature_of(stored_job(tab), 16)
    == Feature { ..small(outside("fan", :right, 0, 0)), numeral: 16, shape: :tall }
}

fn rename_the_motor(tab: BrowserTab) {
  tab.click("Inside")
  tab.click("Change motor 26")
  tab.type("Name", "drive motor")
}

test "a notice leads back to an unsaved change, and saving keeps a motion chosen meanwhile" {
  tab = open_tab("/")
  rename_the_motor(tab)
  tab.click("Next")
  expect tab.texts(css(".unfinished p"))
    == ["The change to the motor 26, now “drive motor”, hasn't been saved, so it isn't counted."]
  expect tab.texts(css(".caption"))[4].ends_with(" and the motor.")

  tab.type("How motor 26 moves", "Turns")
  tab.click("Return to the form for the motor 26")
  expect tab.value("Name") == "drive motor"
  tab.click("Save")
  expect tab.count(css(".unfinished p")) == 0
  expect tab.texts(css(".caption"))[6]
    == "FIG. 7 is a view similar to FIG. 5, with the drive motor turned."
}

test "a change that Undo has ended doesn't come back with Redo" {
  tab = open_tab("/")
  rename_the_motor(tab)
  tab.click("Next")
  tab.type("How motor 26 moves", "Turns")
  for button in ["Undo", "Redo"] {
    tab.click(button)
    expect tab.count(css(".unfinished p")) == 0
  }

  tab.click("Back")
  tab.click("Change motor 26")
  expect tab.value("Name") == "motor"
}

test "a button in Matches ends a change, even if it only gives the feature a motion" {
  tab = open_tab("/")
  go_to_list(tab, :left)
  tab.click("Change vent 18")
  tab.type("Name", "fan")
  tab.click("Motion")
  tab.type("How vent 16 moves", "Turns")
  tab.click("Matches")
  expect tab.count(css(".unfinished p")) == 1
  tab.click("Make 18 match 16")
  expect tab.count(css(".unfinished p")) == 0
}

test "an open form has a notice only while it differs, whichever field that's in" {
  tab = open_tab("/")
  tab.click("Inside")
  tab.click("Change motor 26")
  expect tab.is_focused("Name") and tab.count(css(".unfinished p")) == 0
  notice = "The change to the motor 26 hasn't been saved, so it isn't counted."
  tab.click(css("li [type=checkbox]"))
  expect tab.texts(css(".unfinished p")) == [notice]
  tab.click(css("li [type=checkbox]"))
  expect tab.count(css(".unfinished p")) == 0
  tab.type("Name", "")
  expect tab.texts(css(".unfinished p")) == [notice]
}

test "of two forms in one list, each has its own notice, and is saved by itself" {
  tab = open_tab("/")
  rename_the_motor(tab)
  tab.click("Change helical cutter 22")
  tab.type(css("#name-22"), "blade")
  tab.click("Next")
  tab.click("Return to the form for the helical cutter 22")
  tab.press("enter")
  expect tab.texts(css(".caption"))[4].ends_with("the blade, the stop switch and the motor.")
  expect tab.count(css(".unfinished p")) == 1 and tab.value("Name") == "drive motor"
}

test "the notices fit a phone, are in sight with the figure list, and aren't printed" {
  set_time_limit(120s)
  tab = open_tab("/")
  tab.resize(360, 740)
  tab.click("Inside")
  tab.paste("New feature", "x".repeat(120))
  tab.click("Next")
  tab.click("See the figure list")
  wait(1s)
  (notice, heading) =
    (tab.bounding_box(css(".unfinished")), tab.bounding_box(css("#captions-title")))
  expect 0.0 <= notice.y < heading.y < 740.0
  expect not tab.overflows_horizontally(css("html"))
  tab.set_printing(true)
  expect not tab.is_visible(css(".unfinished"))
}

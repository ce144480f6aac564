import test_tabs { BrowserTab, css, open_tab, role }
import ../rules/box { Side }
import ../rules/examples
import ../rules/features { Feature }
import ../rules/helpers { outside, small }
import ../rules/intake { read_file, write_file }
import ../rules/job { Job }
import ../rules/wording { capitalized }

with test_tabs

// Three of the sharpener's features, which are listed in different places.
table Part   | numeral: Int | side: Side? {
  right_vent | 16           | Side.right
  left_vent  | 18           | Side.left
  motor      | 26           | none
}

type Act =
  | visit(Step)
  | look_at(Side)
  | retype(Part)
  | save(Part)
  | cancel(Part)
  | remove(Part)
  | choose_motion(Part)
  | change_in_another_tab(Part)
  | mend_a_match
  | undo
  | redo
  | open_another_job

type Acts = List<Act> where it.size <= 8

// What the forms should hold: a name for each numeral, and the names of the two new features.
data Typed { changes: Map<Int, Text> = Map(), new_names: List<Text> = [] }

fn stored_job(tab: BrowserTab) -> Job {
  text = tab.stored(:unsent, "job") else return examples.sharpener()
  read_file(text) else panic("the page stored a job that it can't read")
}

fn feature_of(job: Job, numeral: Int) -> Feature? {
  job.features.all.first_where(it => it.numeral == numeral)
}

fn go_to_list(tab: BrowserTab, side: Side?) {
  tab.click(if side is none { "Inside" } else { "Sides" })
  if side is some(own) { tab.click(capitalized(own.name)) }
}

// Takes one step on the page, and in the model. A step that can't be taken now is passed over.
fn perform(tab: BrowserTab, edit typed: Typed, act: Act) {
  before = stored_job(tab)
  match act {
    :visit(step) => tab.click(step.label)
    :look_at(side) => go_to_list(tab, side)
    :retype(part) => if feature_of(before, part.numeral) is some(feature) {
      go_to_list(tab, part.side)
      if not tab.is_visible("Name") { tab.click("Change {feature.name} {part.numeral}") }
      name = "{typed.changes.get(part.numeral) else feature.name}s"
      tab.type("Name", name)
      typed.changes[part.numeral] = name
    }
    :save(part) => if typed.changes.swap_remove(part.numeral) is some(name) {
      go_to_list(tab, part.side)
      tab.click("Save")
      expect feature_of(stored_job(tab), part.numeral)
        == feature_of(before, part.numeral).map(it => Feature { ..it, name })
    }
    :cancel(part) => if typed.changes.swap_remove(part.numeral) is not none {
      go_to_list(tab, part.side)
      tab.click("Cancel")
    }
    :remove(part) => if feature_of(before, part.numeral) is some(feature) {
      go_to_list(tab, part.side)
      if not tab.is_visible("Name") { tab.click("Remove {feature.name} {part.numeral}") }
    }
    :choose_motion(part) => if feature_of(before, part.numeral) is some(feature) {
      tab.click("Motion")
      motion = if feature.moves() { "Stays put" } else { "Turns" }
      tab.type("How {feature.name} {part.numeral} moves", motion)
    }
    :change_in_another_tab(part) => if feature_of(before, part.numeral) is some(feature) {
      var newer = copy before
      newer.features.update(Feature { ..feature, is_small: not feature.is_small })
      tab.store(:unsent, "job", write_file(newer))
    }
    :mend_a_match => {
      tab.click("Matches")
      if tab.texts(css(".stray button")).first() is some(button) { tab.click(button) }
    }
    :undo => if tab.is_enabled("Undo") { tab.click("Undo") }
    :redo => if tab.is_enabled("Redo") { tab.click("Redo") }
    :open_another_job => {
      tab.click("Object")
      tab.click("Electric pencil sharpener")
      if tab.is_visible("Replace") { tab.click("Replace") }
      typed = Typed {}
    }
  }

  after = stored_job(tab)
  if act is :visit(_) | :look_at(_) | :retype(_) | :cancel(_) { expect after == before }
  if act is not :choose_motion(_) {
    typed.changes.retain((numeral, _) => feature_of(after, numeral) == feature_of(before, numeral))
  }
}

// The names that the forms hold, in the order of their notices.
fn Typed.names(self) -> List<Text> {
  Part.all.filter_map(part => @changes.get(part.numeral)) + @new_names
}

test "what's typed lasts until it is settled or out of date, and has a notice" (acts: Acts) {
  set_time_limit(120s)
  tab = open_tab("/")
  var typed = Typed { new_names: ["foot", "fuse"] }
  for at, side in [some(Side.bottom), none] {
    go_to_list(tab, side)
    tab.paste("New feature", typed.new_names[at])
  }

  for act in Part.all.map(part => Act.retype(part)) + acts {
    perform(tab, edit typed, act)
    notices = tab.texts(css(".unfinished p"))
    expect notices.size == typed.names().size
    for at, name in typed.names() { expect notices[at].contains("“{name}”") }
  }

  for at, name in typed.names() {
    tab.click(css(".unfinished > :nth-child({at + 1}) button"))
    field = if at < typed.changes.size { "Name" } else { "New feature" }
    expect tab.is_focused(field) and tab.value(field) == name
  }
}

test "every field of a change lasts through a visit to any step and any side" {
  tab = open_tab("/")
  go_to_list(tab, :right)
  tab.click("Change vent 16")
  tab.type("Name", "fan")
  tab.click(css(`li [aria-label="right side, upper left"]`))
  tab.type(css("li select"), "Tall")
  tab.click(css("li [type=checkbox]"))
  for step in Step.all { tab.click(step.label) }
  for side in Side.all { go_to_list(tab, side) }
  expect stored_job(tab) == examples.sharpener()

  go_to_list(tab, :right)
  expect tab.is_visible(role(:button, "Save"))
  tab.click("Save")
  expect feature_of(stored_job(tab), 16)
    == Feature { ..small(outside("fan", :right, 0, 0)), numeral: 16, shape: :tall }
}

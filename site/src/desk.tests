import json
import test_tabs { BrowserTab, css, open_tab, wait }
import ./page_helpers { open_text, store_job, store_text, stored_text }

with test_tabs

test "the job is still there after a reload" {
  tab = open_tab("/")
  tab.click("Draw anyway: rear")
  captions = tab.texts(css(".caption"))
  tab.reload()
  expect tab.texts(css(".caption")) == captions and captions.size == 8
}

test "a removal can be undone and redone, by button or by key" {
  tab = open_tab("/")
  expect tab.is_disabled("Undo")
  tab.click("Inside")
  tab.click("Remove stop switch 24")
  tab.click("Undo")
  expect tab.is_visible("7 figures")
  tab.click("Redo")
  expect tab.is_visible("6 figures")
  tab.press("ctrl+z")
  expect tab.is_visible("7 figures")
}

test "two tabs share the job, and neither undoes or overwrites the other's work" {
  (first, second) = (open_tab("/"), open_tab("/"))
  first.click("Draw anyway: rear")
  first.click("Inside")
  first.click("Change motor 26")
  second.click("Motion")
  second.type("How motor 26 moves", "Turns")
  wait(1s)
  expect first.is_visible("9 figures") and second.is_visible("9 figures")
  expect first.is_disabled("Undo") and first.is_visible("Change motor 26")
}

test "a job with a blank name that the browser already holds is mended, and can be changed" {
  tab = open_tab("/")
  store_text(tab, json.encode(examples.padlock()).replace("keyway", ""))
  tab.reload()
  tab.click("Draw anyway: rear")
  expect tab.texts(css(".caption")).last()
    == "FIG. 9 is an enlarged view of area A of FIG. 5, showing the unnamed part."
}

test "a job that the browser already holds opens even if it has an unknown key" {
  tab = open_tab("/")
  store_text(tab, json.encode(examples.padlock()).replace(`"row"`, `"note":"x","row"`))
  tab.reload()
  expect tab.value(css("#title")) == "padlock" and tab.is_visible("8 figures")
  expect tab.count(css(".alert")) == 0
}

test "a tab that has missed another's work doesn't undo, redo or write over it" {
  tab = open_tab("/")
  tab.click("Draw anyway: rear")
  tab.type(css("#title"), "sharpener")
  tab.click("Undo")
  newer = Job { ..examples.sharpener(), title: "mill" }
  store_job(tab, newer, is_heard: false)
  tab.click(each("Undo", "Redo", "Draw anyway: bottom"))
  tab.reload()
  expect tab.value(css("#title")) == "mill"
}

test "an answer about one job's vent doesn't replace the shackle of the job that followed it" {
  tab = open_tab("/")
  tab.click("Motion")
  store_job(tab, examples.padlock(), is_heard: false)
  tab.type("How vent 16 moves", "Turns")
  expect tab.is_visible("How shackle 16 moves")
}

test "New doesn't replace someone's own work unasked, just because this tab shows an example" {
  tab = open_tab("/")
  store_job(tab, Job { ..Job(), title: "stool" }, is_heard: false)
  tab.click("New")
  expect tab.value(css("#title")) == "stool"
}

// Gets ready to give an answer, and then gives it once `meanwhile` has happened.
fn give_answer(tab: BrowserTab, answer: Answer, meanwhile: fn()) {
  tab.click(answer.step)
  match answer {
    :add => tab.type("New feature", "fan")
    :rename => {
      tab.click("Change motor 26")
      tab.type("Name", "engine")
    }
    :partner => tab.click("The right and left sides are identical")
    :tick => tab.click("Lean set")
    else => {}
  }

  meanwhile()
  match answer {
    :title => tab.paste(css("#title"), "s")
    :width => tab.type("Width", "4")
    :corner => tab.type("FIG. 1 is taken from", "Rear, top and left side")
    :add => tab.click("Add")
    :rename => tab.click("Save")
    :remove => tab.click("Remove helical cutter 22")
    :likeness => tab.click("The top and bottom are identical")
    :partner => tab.click("Make 18 match 16")
    :motion => tab.type("How vent 16 moves", "Turns")
    :tick => tab.click("Separate figure for shavings drawer 14")
    :draw_anyway => tab.click("Draw anyway: rear")
    :lean_set => tab.click("Lean set")
    :start_blank => tab.click("New")
    :open_example => tab.click("Instant camera")
    :open_file => open_text(tab, json.encode(Job()))
  }
}

// Every way of changing the job.
table Answer   | step: Str {
  title        | "Object"
  width        | "Object"
  corner       | "Object"
  add          | "Inside"
  rename       | "Inside"
  remove       | "Inside"
  likeness     | "Matches"
  partner      | "Matches"
  motion       | "Motion"
  tick         | "Motion"
  draw_anyway  | "Object"
  lean_set     | "Object"
  start_blank  | "Object"
  open_example | "Object"
  open_file    | "Object"
}

test "an answer only ever changes the job that the person was looking at" {
  unseen = Job { ..examples.padlock(), title: "bicycle lock" }
  tab = open_tab("/")
  give_answer(tab, each(Answer.all), () => store_job(tab, unseen, is_heard: false))
  expect stored_text(tab) == json.encode(unseen)
  expect tab.texts(css(".caption"))[0].ends_with("of the bicycle lock.")
  expect tab.is_visible("Another tab has changed the job. Look it over, and try again.")
}

test "what was typed in a tab that was out of date is still there to try again" {
  newer = Job { ..examples.sharpener(), title: "mill" }
  (answer, button, name) = each((Answer.add, "Add", "the fan"), (:rename, "Save", "the engine"))
  tab = open_tab("/")
  give_answer(tab, answer, () => store_job(tab, newer, is_heard: false))
  wait(1s)
  tab.click(button)
  expect tab.has_text(css(".caption"), name) and tab.has_text(css(".caption"), "the mill")
}

test "every kind of answer is taken if the job is still the one that's shown" {
  tab = open_tab("/")
  var before: Text? = none
  give_answer(tab, each(Answer.all), () => before = stored_text(tab))
  expect stored_text(tab) != before
}

test "a stored job that can't be read isn't swapped for the example without a word" {
  tab = open_tab("/")
  store_text(tab, json.encode(examples.padlock()).first_bytes(100))
  tab.reload()
  expect tab.has_text(css("main"), "The job that this browser kept couldn't be read")
}

// Steps and readings that the tests of several parts of the page share.
import json
import test_tabs { BrowserTab, css, open_tab }
import ./rules/job { Job }

// Puts this text where the browser keeps the job, as another tab would. A tab that's frozen in the
// background doesn't hear of it.
pub fn store_text(tab: BrowserTab, text: Str, is_heard: Bool = true) {
  tab.store(:unsent, "job", text, is_heard: is_heard)
}

pub fn store_job(tab: BrowserTab, job: Job, is_heard: Bool = true) {
  store_text(tab, json.encode(job), is_heard: is_heard)
}

pub fn stored_text(tab: BrowserTab) -> Text? { tab.stored(:unsent, "job") }

pub fn tab_with(job: Job) -> BrowserTab {
  tab = open_tab("/")
  store_job(tab, job)
  tab
}

// Presses "Save file", and returns the file's text.
pub fn save_text(tab: BrowserTab) -> Text {
  tab.click("Save file")
  (tab.downloads().last() else panic("nothing was saved")).text()
}

// Opens a file that has this text.
pub fn open_text(tab: BrowserTab, text: Str) {
  tab.add_file("job.json", "application/json", text.bytes)
  tab.type(css("input[type=file]"), "job.json")
}

// What the full set and the lean set come to.
pub fn offers(tab: BrowserTab) -> List<Text> { tab.texts(css(".masthead small")) }

pub fn expect_price(tab: BrowserTab, figures: Str, total: Str) {
  expect tab.is_visible(figures) and tab.texts(css(".total")) == [total]
}

pub fn expect_list_to_be_copied(tab: BrowserTab) {
  tab.click("Copy as text")
  (captions, reasons) = (tab.texts(css(".caption")), tab.texts(css(".reason")))
  expect tab.copied()
    == "BRIEF DESCRIPTION OF THE DRAWINGS\n\n{captions.join("\n")}\n\n"
      + "VIEWS LEFT OUT\n\n{reasons.join("\n")}\n"
}

pub fn bare_box() -> BrowserTab {
  tab = open_tab("/")
  tab.click("Start with a bare box")
  tab
}

// Fills in the form under Sides or Inside. `place` is a spot's label, such as "front, center".
pub fn add_feature(tab: BrowserTab, name: Str, place: Str, is_tiny: Bool = false) {
  tab.type("New feature", name)
  tab.click(place)
  if is_tiny { tab.click("Tiny, so enlarge it") }
  tab.click("Add")
}

// The remark under a figure's caption, or nothing if it has none.
pub fn remarks_on(tab: BrowserTab, figure: Int) -> List<Text> {
  tab.texts(css("li:nth-child({figure}) .remark"))
}

import ./helpers { job_with, loose_job, outside }
import ./intake { read_stored }

fn file_with_corner(written: Str) -> Text {
  write_file(Job { ..Job(), corner: :rear_top_left }).replace(`"rear_top_left"`, written)
}

test "a corner is saved by its name" {
  expect read_file(file_with_corner(`"front_bottom_right"`))
    == Job { ..Job(), corner: :front_bottom_right }
}

test "a job whose corner can't be read is neither opened nor mended" {
  text = file_with_corner(each(`"rear_top"`, `"rear_left_top"`, `""`, "5", "true", "[]", "\{}"))
  expect read_file(text) is none and read_stored(text) is none
}

// The text once for each place where `mark` is in it, with `added` put in after that one.
fn with_added(text: Str, mark: Str, added: Str) -> List<Text> {
  pieces = text.split_text(mark).list()
  List.filled_by(
    pieces.size - 1,
    at => "{pieces[..at + 1].join(mark)}{mark}{added}{pieces[at + 1..].join(mark)}",
  )
}

// "row" and "title" are each written in one kind of object, and are strangers to the others.
test "a job's file opens, but not once any object in it has gained a key" (seed: u32) {
  job = loose_job(seed)
  text = write_file(job)
  expect read_file(text) == job
  for member in [`"note":"x",`, `"":null,`, `"row":1,`, `"title":"x",`, `"__proto__":{},`] {
    for damaged in with_added(text, "\{", member) { expect read_file(damaged) is none }
  }
}

test "a job's file doesn't open once any key in it is misspelled" (seed: u32) {
  text = write_file(loose_job(seed))
  for damaged in with_added(text, `{"`, "x") + with_added(text, `,"`, "x") {
    expect read_file(damaged) is none
  }
}

test "a file may leave out every key that has a default" {
  expect read_file(`{"title":"","features":{}}`) == Job()
  lid = `{"numeral":12,"name":"lid","place":{"outside":["top",{"column":1,"row":1}]}}`
  expect read_file(`{"title":"gadget","features":{"all":[LID]},"depth":{}}`.replace("LID", lid))
    == job_with([outside("lid", :top)])
}

# Which Views to Draw

A web page that tells a patent illustrator how many figures an invention will take.

Answer five questions: what the object is, which sides carry features, which sides match, what's
hidden inside and what moves. As you answer, the page lays out a sketch of each outside, cutaway,
moved and enlarged view around a box that you can turn. Below that are a numbered figure list with
draft captions, the reason for each side that's left out, the figures that show each feature, and an
estimate at your own rates. You can overrule an omission with "Draw anyway", choose the corner for
FIG. 1, choose a lean set of figures in place of the full one, and copy or print the list.

There's no server. The browser keeps one job, and others can be saved as files.

    stet run --watch    # serves the page; needs Node 22.15 or later
    stet prove          # proves the claims
    stet test           # runs the tests, some of them in Chromium; --scripts adds those in test/
    stet release        # writes the site to site/dist

It's written in Stet, whose pages are experimental. It has only been tried in Chromium. The sketches
are schematic, and the captions are drafts that haven't been checked against any patent office's
rules.

## The corner for FIG. 1

In the Object step, "FIG. 1 is taken from" offers Automatic and the eight corners. Automatic is the
front, top and right side, turned to face any side that's left out as a mirror image or as
identical, and only it has the remark "Taken from this corner…". A chosen corner is FIG. 1's in both
sets, and the rest of the plan is worked out afresh. The choice is saved with the job, undone like
any answer, and stays when other answers change. New jobs, the examples and old files start as
Automatic, and a file whose corner can't be read is refused.

Where the ticket for the corner was silent:

- **A matching side that the chosen corner doesn't face is drawn,** if it has features, since every
  feature has to be visible and a partner doesn't count. So the sharpener from the front, top and
  right side gains a left side view, with a remark that says why. As with "Draw anyway", its
  opposite stays, and its moving parts get their own moved view. The lean set may drop either side,
  by its usual rules.
- If FIG. 1's card is picked when the corner changes, the box stays where it is until the card is
  picked again, as it does when Automatic turns.

## The full set and the lean set

At any step you can choose the full set or the lean set, and see each one's count and total. The
choice is saved with the job and undone like any answer, and all the results follow it. New jobs,
the examples and old files start as full. The lean set starts from the full set, and keeps FIG. 1's
corner, the cuts and the enlarged views, in the same order.

1. **A moved view stays** if it's crowded, with more than three moving parts or two in one spot, or
   if one of its parts is ticked "Separate figure" under Motion. A tick on a side that's left out as
   a mirror image or as identical counts for its partner. A tick goes when its part stays put, and
   has no bearing on the full set, or on which parts are partners or alike.
2. **As few outside figures are kept as will do.** No side is added, but a second perspective from
   the opposite corner may be, as FIG. 2. Each side with features is kept or faced by a perspective,
   and each cut's line goes on the first kept side that sees it edge on. A side is kept if it's
   marked "Draw anyway", is said to match its opposite and doesn't, or is the parent of an enlarged
   view or of a moved view that stays. A tie goes against the second perspective, and then to the
   choice with the earliest side that the other lacks: front, rear, right, left, top, bottom.
3. **A dropped moved view becomes broken lines** on its parent or, if that side was dropped, on the
   perspective that faces it, however many gather there. That figure's caption names the parts.
4. **A dropped side is listed as left out,** with the perspective that shows it. Sides that the full
   set leaves out keep their reasons, but one whose opposite was dropped cites the perspective that
   faces the opposite.

Where the ticket for the lean set was silent:

- A moved view has every moving part that it shows. So a hidden part where two cuts cross counts in
  the moved view of each, and a tick on it keeps both.
- A crowded view has its remark even if it's also ticked, and only in the lean set.
- Enlarged views keep their remarks, even about a part whose side was dropped. The second
  perspective has no remark.
- A side that's left out as a mirror image or as identical had no moved view, so its parts get no
  broken lines in FIG. 1. Their partners do.
- A tick lasts through a change from one motion to another, and leaves an unsaved change open. A
  button in Matches doesn't copy it to the partner.

## Files

A saved file is named after as much of the title as fits in 200 bytes of UTF-8, and then
".views.json". With a blank title it's "job.views.json". The cut is between Unicode characters, so
it may part a letter from a separate accent. The title inside the file stays whole.

A file is refused if it has a key, at any depth, that the page never writes there, and the open job
stays. So is one that has 8.0 for 8, or null for false or for an empty list. The order and spacing
of keys don't matter, and a missing key takes its default if it has one, so files from earlier
versions open. In a job that the browser already holds, unknown keys are skipped.

## Where the brief was silent

What's said here about which figures are drawn is about the full set.

- **A partner doesn't count as showing a feature.** A side is only left out as a mirror image if
  FIG. 1 faces it. So with Automatic, FIG. 1 may be taken from the left, the rear or below.
- **Only opposite sides can match.** Neighboring sides are both drawn, even on a round object.
- **Positions are in thirds.** A side has nine spots and the inside has 27, each of which can hold
  several features. A cutaway shows only the hidden parts in the third that it passes through.
- **The fewest cuts come first,** even where one more cut would save two other figures.
- **Partners** have the same name (in any case or spacing), outline, size and motion, in
  corresponding spots. If two sides are said to match and don't, both are drawn, and the page says
  why.
- **A plain side is left out,** unless it's needed to carry a section line.
- **Parts that move in one view share a figure,** and so do tiny parts in one spot. On a side that's
  left out, it's the partner that's drawn moved or enlarged.
- **Like tiny parts share an enlarged view.** They're alike if they have the same name (in any case
  or spacing), outline, size and motion, and are both outside or both hidden. Going from the last
  enlarged view to the first, one is dropped if each of its tiny parts has a like part in another
  that's left. The first that's left with a like part stands for each of them, and says so in a
  remark. A part on a side that's left out had no view, so no remark names it. Captions and the
  table of features go by what a figure really shows.
- **Enlarged areas are lettered** in figure order, through the whole job: A to Z, then AA, AB and so
  on. A section line takes its figure's number.
- **No two labels touch** in a figure's sketch with up to 16 two-digit numerals, and all are on the
  sheet. A numeral moves aside, on a longer leader, and crowding adds no figure. With more numerals
  or longer ones, some may overlap, as they may on the turning box.
- **A job file is refused** if a feature's name is blank or has spaces around it, a name or the
  title has a newline, or a numeral is 10 or less. If the browser already holds such a job, it's
  mended instead: a blank name becomes "unnamed part", and a bad numeral renumbers all the features.
  The page gives no notice of that.
- **A name that begins with "a", "an" or "the"** gets no "the" in a caption. So "A button" is read
  as having an article, and has to be typed as "the A button".
- **A caption has one space between words,** whatever was typed or pasted there, even a word
  processor's soft line break.
- **A title or a name that ends in a period** gets no second one where it ends a sentence, and keeps
  its own anywhere else. Only "." counts, so a period still follows "?", "…" or "。".
- **Under a caption, each numeral is just left of its part's name,** in any script, and the name
  reads in its own direction. A line breaks between pairs, unless one pair is too long for a line.
- **With forced colors,** the chosen spot is filled with the theme's highlight, and a taken one has
  a dot. The sketches keep their own colors.
- **If the stored job or rates can't be read,** the page says so, and shows the samples.
- **An unsaved change to a feature** survives a visit to another step or side, though not a reload.
  It ends on Save or Cancel, when its feature is removed, when another job is opened, or when Undo,
  Redo, a button in Matches or another tab changes that feature. Saving keeps a motion or a tick
  that was chosen meanwhile.
- **Nothing is added or saved unasked.** A form that holds an unsaved change, or a new name that
  isn't blank, has a notice above the figure list with a button that returns to it. Notices aren't
  copied or printed. The six sides share one form for a new feature, which follows the chosen side.
- **Tabs share the one job.** Undo goes back up to 1,000 changes, but not past a reload or a change
  in another tab. A tab that has missed such a change turns down the next answer, and shows the
  newer job.
- **A new feature's numeral** is the highest plus 2. If that would overflow, it fills the first gap.

## What's proved

Planning both sets always ends, and never panics. These hold of the full set for every job, whatever
its corner.

- Every feature is visible in at least one figure. "Visible" means that the figure faces the
  feature's side, or cuts through its place inside.
- FIG. 1 is taken from the corner that you chose. With Automatic, it faces the rear, the left or the
  bottom just when that side has features and is left out.
- Each side is either drawn or listed as left out, and never both.
- A side is left out as a mirror image, or as identical, only if you said that it is, every feature
  on it and on its opposite has a partner of its own, and the opposite is drawn. So two screws in
  one spot need two in the other.
- A side is left out as plain only if it has no features.
- A side that's marked "Draw anyway" is drawn, and so are two that are said to match and don't.
- Of two sides that are said to match and do, the rear, left or bottom is left out unless you ask
  for it, or it has features and the chosen corner doesn't face it.
- Apart from "Draw anyway" or a mismatch, a plain side is only drawn for a section line that no
  other drawn side could carry.
- Each tiny part is enlarged, or a part like it is. Dropping any enlarged view would leave some tiny
  part with neither.
- Each moving part is drawn moved, or its partner is if its side is left out. Every moved view shows
  a moving part.
- No smaller set of cuts would expose every hidden part. FIG. 1 is the only perspective.
- Figure numbers run from 1 without gaps, and no view is listed twice.
- Every cutaway has a parent: an earlier view of a side, on which the cut appears as a line. The
  parent of an enlarged or moved view is the earlier figure of its side or cut.

These hold of the lean set for every job.

- Every feature is visible in at least one figure, and the cuts and enlarged views are the full
  set's.
- Each part that the full set draws moved is in a moved view, or among the parts in broken lines on
  a figure where it's visible. That the caption names those parts is only tested.
- It has just those of the full set's moved views that are crowded or ticked.
- It adds no side, and keeps each side that rule 2 above says is kept. Every cut has a kept side for
  its line, and every side with features is kept or faced by a perspective. No fewer outside figures
  would do all that. Which side gets the line, and how a tie is settled, are only tested.
- FIG. 1 is the full set's, and any other perspective is FIG. 2, from the opposite corner.
- Each side is either drawn or listed as left out, and never both. A side that only the lean set
  leaves out is faced by a perspective.
- A side that the full set leaves out is still left out as plain, a mirror image or identical. Its
  partners may now be seen only in a perspective.
- It never has more figures than the full set, and never costs more, at any rates.
- What's said above about figure numbers and parents holds here too.

These are proved too.

- The estimate's total charges each figure once, at the rate for its kind.
- A caption begins with its figure's number, and that of a cutaway, moved or enlarged view cites its
  parent's.
- The reason for leaving out a matching side cites a figure that shows the opposite side. The reason
  for a side that only the lean set leaves out cites a perspective that faces it.
- A perspective's caption names its corner.
- No two enlarged areas have the same letters, and an enlarged view's caption gives its area's.
- No two features share a reference numeral. Adding, changing or removing one leaves the others as
  they were, and finding a numeral for a new one never overflows.
- No file opens with a blank feature name, a newline in a name or the title, or a numeral of 10 or
  less.
- No file opens with a key that a job doesn't have. That rests on Stet's own JSON reader.
- If a job passes the page's check for files, the text that's saved for it reads back as that job.
  That the check passes every job that you can enter is only tested, and so is the download.
- The name that the page gives a file has as much of the title as fits in 200 bytes, and no more.

### Where the proofs stop

- They're about the plan, and the other functions in rules/. That your answers reach those, and that
  the page shows what they return, is only tested.
- Nothing in a sketch is proved. Its corner, numerals, lines and letters are only tested.
- Words such as "visible" and "partner" are defined in rules/meanings.stet, which calls none of the
  code that chooses sides, cuts or details. It shares two things with that code: Stet's own ways of
  ignoring case and spacing in names, and the one-line `FigureList.has`. It also relies on
  `Side.spot_of` for which way round each side is seen, which is tested against the camera.
- A feature counts as visible even if others crowd its spot.
- The total number of figures isn't always the least possible. The lean set takes the full set's
  corner, cuts and enlarged views as they are, even if others would let it drop another side.
- Apart from planning and adding a feature, a claim only covers the calls that return. That the
  captions and the estimate don't panic is tested.

## What's checked at run time

Each change to the open job is checked against the rules for files before it's kept, and one that
broke them would be dropped with an error.

## What's only tested

On generated jobs:

- The words of the captions, the reasons and the copied list, against a second wording of them, and
  the remarks on sides. That no other kind of space or line break in a name changes the list.
- That a period at the end of a title or a name is kept, and isn't doubled.
- That no other set of as few cuts would take fewer figures.
- That no moved view only repeats what others show.
- The lean set against a model: its ties, the order of its figures, which side carries each section
  line, just which parts are in broken lines on each figure, and its remarks.
- That neither ticks nor the choice change the full set.
- That a chosen corner changes nothing in the full set after FIG. 1, but for the matching sides that
  it doesn't face, which are as if drawn anyway. That choosing Automatic's own corner changes only
  the remark.
- That a sketch has broken lines for the parts that its caption names.
- Which of the like parts' enlarged views are kept, and which parts each says that it stands for.
- That each sketch labels just the features that the proofs call visible, and marks section lines
  and enlarged areas on their parents.
- That the labels of a sketch with 16 numerals stand apart on the sheet, and that each leader joins
  its own part. That goes by estimated sizes of type, and a few jobs are also measured in Chromium.
- That the page shows the plan's captions, reasons, table of features, subtotals and total.
- That a job's file is refused once any of its keys is misspelled, or any object in it gains one.
- That giving each stray feature a partner ends a mismatch, and that mending a stored job makes it
  valid and changes nothing but its names and numerals.

On fixed jobs:

- Which of several equally good sets of cuts is chosen, and where things go in a sketch.
- That the choice, the caption, the sketch and the box agree on each of the eight corners, and that
  a file with a damaged corner is refused.
- That what's typed lasts, and has its notice, through shuffled runs of visits, saves, undos and
  changes in another tab.
- The rest of what the page shows and does, including undo, files, ticks, two tabs, damaged storage,
  a phone's width and the heights of the cards.
- That Print asks for the dialog, and that the print styles keep every result, hide the interview
  and the buttons, and fit the width of A4. The dialog itself isn't tested.
- That each heading of the results is on the same sheet as what it heads, wherever it falls.
  test/page_breaks.mjs checks that on PDFs from Chromium.
- That a file reaches the disk and opens as the same job, with long and odd titles.
  test/downloads.mjs checks that in Chromium.
- That each numeral under a caption is beside its name, in a mix of scripts, on screen and in the
  print styles. test/numerals.mjs measures that.
- That the spots, and the other controls in each step, show their state in Chromium's light and dark
  forced colors. test/forced_colors.mjs reads that from pictures.

## The code

| In site/src | |
|-|-|
| rules/ | The job, its files, the plan, the captions and the price, with all the claims. Start at plan.stet, and then lean.stet. |
| drawing/ | Turns a view into lines and labels. Like the rules, it has no vars or views. |
| interview/, board/, results/ | The three parts of the page. |
| desk.stet, switching.stet, set_choice.stet | The open job, its history, changing to another, and choosing its set. |

The page uses Stet's look, icons, tabs, dialog, toasts, tooltips, shortcuts, file button, data table
and undo. It leaves out four parts that might seem to fit:

- zoomable pans a flat picture, and dragging here turns the box.
- sortable would reorder figures, whose order comes from the rules.
- panes isn't needed, since the interview has one useful width and the page scrolls as a whole.
- combobox is for picking by typing, and no select here has more than nine choices.

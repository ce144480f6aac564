# Which Views to Draw

This web page tells a patent illustrator how many figures an invention will take, and what to quote.

It asks what the object is, which sides carry features, which sides match, what's hidden inside and
what moves. As you answer, it sketches each figure around a box that you can turn. Below that are
draft captions to copy or print, the reason for each side that's left out, a table of the figures
that show each feature, and an estimate at your own rates.

## Running it

The page is written in Stet, and all of it runs in the browser.

    stet run --watch    # serves the page; needs Node 22.15 or later
    stet prove          # proves the claims
    stet test           # runs the tests, some of them in Chromium; --scripts adds those in test/
    stet release        # writes the site to site/dist

## Quoting a job

1. Press "Start with a bare box", and name it `tea tin`.
2. Under Sides, type `latch` as a new feature, tick "Tiny, so enlarge it", and press Add.
3. Choose Top, and add `lid`.
4. Under Motion, choose "Swings open" for the lid.

The figure list now has these captions.

    FIG. 1 is a front, top and right side perspective view of the tea tin.
    FIG. 2 is a front elevation view of the tea tin.
    FIG. 3 is a top plan view of the tea tin.
    FIG. 4 is a view similar to FIG. 3, with the lid open.
    FIG. 5 is an enlarged view of area A of FIG. 2, showing the latch.

At the sample rates, this full set is 5 figures for 185.00. Press "Lean set", and FIG. 1 stands for
the top and shows the lid open in broken lines, which makes it 3 figures for 110.00. You can put in
your own rates under Estimate, and bring back a side that's left out with "Draw anyway".

## Limits

- The site has to be served, and doesn't open from a folder.
- Stet's pages are experimental, and this one has only been tried in Chromium.
- The sketches are schematic, and the captions haven't been checked against any patent office's
  rules.
- A part counts as visible even if another covers it.
- The number of figures isn't always the least possible. The order of entry can change how many
  enlarged views like parts share.
- The highest numeral is used again if its feature is removed.
- Clearing the browser's data clears the job, even in an open tab.
- The sketches keep their own colors, and can be hard to read in a dark high-contrast theme.

## The rules

### Features

- A side has nine spots and the inside has 27, each of which can hold several features.
- A feature is *visible* in a figure that faces its side, or that cuts through its third of the
  inside. Every feature is visible in some figure, and showing its partner doesn't count.
- A new feature's numeral is the highest plus 2. If that would overflow, it fills the first gap.
- Two parts are *alike* if they have the same name (in any case or spacing), outline, size and
  motion, and are both outside or both hidden.
- Only opposite sides can *match*, as mirror images or as identical, even on a round object. They
  match if each feature has its own *partner*, a like part in the corresponding spot. So two screws
  in one spot need two in the other.

### The full set

- **FIG. 1** is the only perspective. You can choose any of its eight corners, for both sets, and
  the rest is worked out afresh. Automatic is the front, top and right side, turned to face any
  matching side that's left out. Only Automatic has the remark "Taken from this corner…".
- **A side is drawn** if it's marked "Draw anyway", or if it's said to match its opposite and
  doesn't, and then the page says why. Otherwise a plain side is left out, unless it's needed to
  carry a section line, and a side with features is drawn, unless the next rule leaves it out.
- **Of two sides that are said to match and do,** the rear, left or bottom is left out if FIG. 1
  faces it, and its partners are drawn moved or enlarged in its place. If a chosen corner doesn't
  face its features, it's drawn, with a remark that says why. Whenever it's drawn, its opposite
  stays, and its moving parts get their own moved view.
- **The fewest cuts come first,** even where one more cut would save two other figures.
- **Parts that move in one view share a figure,** which has every moving part that it shows.
- **Tiny parts in one spot share an enlarged view, and so do like ones.** Going from the last
  enlarged view to the first, one is dropped if each of its tiny parts has a like part in another
  that's left. The first that's left with a like part stands for each of them, and says so in a
  remark. A part on a side that's left out had no view, so no remark names it.

### The lean set

At any step you can see each set's count and total, and choose which one the results follow. The
lean set starts from the full set, and keeps FIG. 1's corner, the cuts and the enlarged views, in
the same order.

- **A moved view stays** if it's crowded, with more than three moving parts or two in one spot, or
  if one of its parts is ticked "Separate figure" under Motion. A crowded view has a remark, even if
  it's also ticked, and only in this set.
- **A tick** keeps each moved view that shows its part, so there may be two where cuts cross. On a
  matching side that's left out, it counts for the partner. It lasts through a change of motion, and
  goes when its part stays put. It has no bearing on the full set or on which parts are alike, and a
  button in Matches doesn't copy it.
- **The fewest outside figures are kept.** No side is added, but a second perspective from the
  opposite corner may be, as FIG. 2, with no remark. Each side with features is kept or faced by a
  perspective, and each cut's line goes on the first kept side that sees it edge on. A side is kept
  if it's marked "Draw anyway", is said to match its opposite and doesn't, or is the parent of an
  enlarged view or of a moved view that stays.
- **A tie** goes against the second perspective, and then to the choice with the earliest side that
  the other lacks, in the order front, rear, right, left, top, bottom.
- **A dropped moved view becomes broken lines** on its parent or, if that side was dropped, on the
  perspective that faces it, however many gather there. That figure's caption names the parts. A
  matching side that the full set leaves out had no moved view, so only its partners get them.
- **A dropped side is listed as left out,** with the perspective that shows it. The full set's
  reasons and remarks stay, even about a dropped side's parts. But if a matching side's opposite was
  dropped, its reason cites the perspective that faces the opposite.

### Captions and sketches

- Captions and the table of features go by what a figure really shows, and not what it stands for.
- Enlarged areas are lettered in figure order through the whole job, from A to Z and then AA, AB and
  so on. A section line takes its figure's number.
- A name that begins with "a", "an" or "the" gets no "the" in a caption. So "A button" has to be
  typed as "the A button".
- A caption has one space between words, whatever was typed or pasted, even a soft line break.
- A title or a name that ends in a period keeps it, and gets no second one at the end of a sentence.
  Only "." counts, so a period still follows "?", "…" or "。".
- Under a caption, each numeral is just left of its part's name, which reads in its own script's
  direction. A line breaks between pairs, unless one pair is too long for a line.
- In a figure's sketch with up to 16 two-digit numerals, no two labels touch, and all are on the
  sheet. A numeral moves aside on a longer leader, and crowding adds no figure. With more numerals
  or longer ones, some may overlap, as they may on the turning box.
- If FIG. 1's card is picked when its corner changes, the box stays where it is until the card is
  picked again.

### Answers and forms

- The choice of set and of corner are answers like any other, so they're saved with the job, can be
  undone, and stay when other answers change. New jobs, the examples and files from before those
  choices start as the full set, with Automatic.
- Nothing is added or saved unasked. A form that holds an unsaved change, or a new name that isn't
  blank, has a notice above the figure list with a button that returns to it. Notices aren't copied
  or printed.
- The six sides share one form for a new feature, which follows the chosen side.
- An unsaved change survives a visit to another step or side, though not a reload. It also survives
  a new motion or tick, which saving keeps. It ends on Save or Cancel, when its feature is removed,
  when another job is opened, or when Undo, Redo, a button in Matches or another tab changes that
  feature.
- With forced colors, the chosen spot is filled with the theme's highlight, and a taken one has a
  dot.

### Storage and files

- The browser keeps one job, which its tabs share, and others can be saved as files. A tab that has
  missed another's change turns down the next answer, and shows the newer job.
- Undo goes back up to 1,000 changes, but not past a reload or a change in another tab.
- A file is named after as much of the title as fits in 200 bytes of UTF-8, and then ".views.json".
  With a blank title it's "job.views.json". The cut is between Unicode characters, so it may part a
  letter from a separate accent. The title inside the file stays whole.
- A file's keys may have any order and spacing, and a missing key takes its default if it has one,
  so files from earlier versions open.
- A file is refused, and the open job stays, if it has any of these faults.
  - It has a key, at any depth, that the page never writes there.
  - It has 8.0 for 8, null for false or for an empty list, or a corner that can't be read.
  - A feature's name is blank or has spaces around it, a name or the title has a newline, or a
    numeral is 10 or less.
- In a job that the browser already holds, unknown keys are skipped, and names, the title and
  numerals are mended without notice. A blank name becomes "unnamed part", and a bad numeral
  renumbers all the features.
- If the stored job or rates can't be read, the page says so, and shows the samples.

## What's proved

For every job, planning ends without a panic, and these hold of both sets.

- Every feature is visible in at least one figure.
- Figure numbers run from 1 without gaps, and no view is listed twice.
- Every cutaway's parent is an earlier view of a side that sees the cut edge on. The parent of an
  enlarged or moved view is the earlier figure of its side or cut.
- Each side is either drawn or listed as left out, and never both.
- A side is left out as plain only if it has no features. It's left out as a mirror image or as
  identical only if you said so, and every feature on it and its opposite has its own partner.
- A side that's marked "Draw anyway" is drawn, and so are two that are said to match and don't.
- FIG. 1 is from the corner that you chose. With Automatic, it faces the rear, the left or the
  bottom just when that side has features and the full set leaves it out.

These hold of the full set.

- Of two sides that are said to match and do, the rear, left or bottom is drawn just when you ask
  for it, or it has features that the chosen corner doesn't face. If it's left out as matching, its
  opposite is drawn.
- Apart from "Draw anyway" or a mismatch, a plain side is only drawn for a section line that no
  other drawn side could carry.
- Each tiny part is enlarged, or a part like it is, and no enlarged view could be spared.
- Each moving part is drawn moved, or its partner is if its side is left out. Every moved view shows
  a moving part.
- No smaller set of cuts would expose every hidden part, and FIG. 1 is the only perspective.

These hold of the lean set.

- It has just the full set's cuts and enlarged views, and its crowded or ticked moved views.
- Each part that the full set draws moved is in a moved view, or among the parts in broken lines on
  a figure where it's visible.
- It adds no side, and keeps each side that its rules say is kept. Every cut has a kept side for its
  line, and every side with features is kept or faced by a perspective. Given the full set's corner,
  cuts and enlarged views, no fewer outside figures would do all that.
- Any second perspective is FIG. 2, from the opposite corner.
- A side that the full set leaves out keeps its reason, and any other that's left out is faced by a
  perspective.
- It never has more figures than the full set, and never costs more, at any rates.

Adding a feature never panics. The rest is proved of the calls that return.

- The estimate's total charges each figure once, at the rate for its kind.
- A caption begins with its figure's number, and cites its parent's if it has one. A perspective's
  names its corner, and an enlarged view's gives its area's letters, which no other area has.
- The reason for leaving out a matching side cites a figure that shows the opposite side. The reason
  for a side that only the lean set leaves out cites a perspective that faces it.
- No two features share a numeral, and adding, changing or removing one leaves the others alone.
- No file opens with a blank feature name, a newline in a name or the title, a numeral of 10 or
  less, or a key that a job doesn't have. The last rests on Stet's own JSON reader.
- If a job passes the page's check for files, the text that's saved for it reads back as that job.
- A file's name has as much of the title as fits in 200 bytes, and no more.

The proofs cover only the functions in rules/. Words such as "visible" and "partner" are defined in
rules/meanings.stet, which calls none of the code that chooses sides, cuts or details. It shares
Stet's ways of ignoring case and spacing with that code, and the one-line `FigureList.has`. It also
relies on `Side.spot_of` for which way round each side is seen, which is tested against the camera.

## What's only tested

It's only tested that your answers reach the proved functions, that the page shows what they return,
and that the captions and the estimate don't panic. So is everything in a sketch. That every job
you can enter passes the check for files is tested, and is checked on every change, which would be
dropped with an error if it failed.

Tests on generated jobs check these things.

- The captions, the reasons, the remarks on sides and the copied list agree with a second wording of
  them. Typed spaces and periods come out as the rules say.
- No other set of as few cuts would take fewer figures, and no moved view only repeats others.
- A slow model agrees on which enlarged views like parts share, and on the lean set's ties, order,
  section lines, broken lines and remarks.
- Neither ticks nor the choice of set change the full set. After FIG. 1, a chosen corner changes it
  only by the matching sides that it doesn't face.
- Each sketch labels just the visible features, and has the right section lines, enlarged areas and
  broken lines. Its labels stand apart, by estimated sizes of type, and each leader joins its part.
- The page shows the plan's captions, reasons, table of features, subtotals and total.
- A file is refused once a key is misspelled or added, mending a stored job changes only its names
  and numerals, and giving each stray feature a partner ends a mismatch.

Tests on fixed jobs check the rest, including the example above, the choice among equally good cuts,
the eight corners, unfinished forms, undo, two tabs, damaged storage, a phone's width and the print
styles. They check that Print asks for the dialog, but not the dialog itself. The scripts in test/
use Chromium to check page breaks, downloads, numerals beside names in several scripts, and forced
colors.

## The code

| In site/src | What's there |
|-|-|
| rules/ | It has the job, its file, the plan, the captions and the price, with all the claims. Start at plan.stet, and then read lean.stet. |
| drawing/ | It turns a view into lines and labels, and has no vars or views. Start at sheets.stet. |
| interview/, board/, results/ | These are the three parts of the page. |
| desk.stet, switching.stet, set_choice.stet | They keep the open job and its history, change to another, and choose its set. |

The page uses Stet's look, icons, tabs, dialog, toasts, tooltips, shortcuts, file button, data table
and undo. It leaves out four parts that might seem to fit.

- zoomable pans a flat picture, and dragging here turns the box.
- sortable would reorder figures, whose order comes from the rules.
- panes isn't needed, since the interview has one useful width and the page scrolls as a whole.
- combobox is for picking by typing, and no select here has more than nine choices.

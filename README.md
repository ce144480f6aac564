# Which Views to Draw

A web page that tells a patent illustrator how many figures an invention will take.

Answer five questions: what the object is, which sides carry features, which sides match, what's
hidden inside and what moves. As you answer, the page lays out a sketch of each outside, cutaway,
moved and enlarged view around a box that you can turn. Below that are a numbered figure list with
draft captions, the reason for each side that's left out, the figures that show each feature, and an
estimate at your own rates. You can overrule an omission with "Draw anyway", and copy or print the
list.

There's no server. The browser keeps one job, and others can be saved as files.

    stet run --watch    # serves the page; needs Node 22.15 or later
    stet prove          # proves the claims
    stet test           # runs the tests, some of them in Chromium
    stet release        # writes the site to site/dist

It's written in Stet, whose pages are experimental. It has only been tried in Chromium. The sketches
are schematic, and the captions are drafts that haven't been checked against any patent office's
rules.

## Where the brief was silent

- **A partner doesn't count as showing a feature.** When a side is left out as a mirror image, the
  perspective view turns to face it. So FIG. 1 may be taken from the left, the rear or below.
- **Only opposite sides can match.** Neighboring sides are both drawn, even on a round object.
- **Positions are in thirds.** A side has nine spots and the inside has 27, each of which can hold
  several features. A cutaway shows only the hidden parts in the third that it passes through.
- **Partners** have the same name (in any case), outline, size and motion, in corresponding spots.
  If two sides are said to match and don't, both are drawn, and the page says why.
- **A plain side is left out,** unless it's needed to carry a section line.
- **Parts that move in one view share a figure,** and so do tiny parts in one spot. On a side that's
  left out, it's the partner that's drawn moved or enlarged.

## What's proved

These hold of the plan for every job.

- Every feature is visible in at least one figure. "Visible" means that the figure faces the
  feature's side, or cuts through its place inside.
- Each side is either drawn or listed as left out, and never both.
- A side is left out as a mirror image, or as identical, only if you said that it is, every feature
  on it and on its opposite has a partner, and the opposite is drawn.
- A side is left out as plain only if it has no features.
- Figure numbers run from 1 without gaps, and no view is listed twice.
- Every cutaway refers to an earlier outside view that sees the cut edge on. Every enlarged or moved
  view refers to the earlier figure of its side or cut.
- No two features share a reference numeral.

## What's only tested

- That the set is small. On generated jobs, the number of cuts equals the least that a search of all
  512 sets finds, and every figure has a purpose. The total isn't claimed to be the least possible.
- That each tiny part is enlarged, and each moving part is drawn moved.
- That one feature can't be the partner of two.
- That each sketch labels just the features that the proofs call visible, puts them in the right
  places, and marks section lines and enlarged areas on their parents.
- The captions, the reasons, the table of features and the estimate.
- All that the page shows and does, including undo, files, two tabs at once and a phone's width.

Printing isn't tested.

## The code

| In site/src | |
|-|-|
| rules/ | The job, the plan and the captions, with all the claims. Start at plan.stet. |
| drawing/ | Turns a view into lines and labels. Like the rules, it has no vars or views. |
| interview/, board/, results/ | The three parts of the page. |
| desk.stet, switching.stet | The open job, its history, and changing to another. |

The page uses Stet's look, icons, tabs, dialog, toasts, tooltips, shortcuts, file button, data table
and undo. It leaves out four parts that might seem to fit:

- zoomable pans a flat picture, and dragging here turns the box.
- sortable would reorder figures, whose order comes from the rules.
- panes isn't needed, since the interview has one useful width and the page scrolls as a whole.
- combobox is for picking by typing, and no select here has more than six choices.

# Reviews

## 2027-01-08, at 423d795

**No bug was found.**

### What was tried

All of it was on the built site, in headless Chromium on Linux.

- 2,484 generated jobs of up to 44 features, in both sets, with Automatic and chosen corners, matching
  and mismatched sides, ticks and "Draw anyway". A separate checker read the page for SPEC.md's rules,
  the fewest cuts, moved and enlarged parts, the figures that captions and reasons cite, the table,
  the total, and labels that touch or leave the sheet. It didn't check that the lean set is the
  smallest.
- 3,331 random clicks, double clicks, keys and undos. After each, the Object and Motion answers and
  the table's numerals agreed with the stored job.
- Replacing a job and getting it back, two tabs taking turns, Back after another tab's change, a
  reload straight after an edit, a killed browser, and full or damaged storage.
- Saving and opening with odd titles, the same file twice, and files that were cut short, doubled,
  empty, in Latin-1, or had a byte order mark, a huge numeral or a damaged corner.
- Rates at their limits and in American, German and French forms, typing through an input method,
  printing in dark mode, and jobs of up to 1,000 features.

### For the owner to decide

None of these breaks a rule, or else it needs input that a user is unlikely to have. The ones that
could hurt most come first.

1. **Should a stored job that can't be read be kept aside?** With a stored job whose corner is
   `"up"`, the page warns and shows the sharpener. One click on "Lean set" then overwrites the stored
   job and clears the warning, and Undo gives the sharpener. The warning doesn't say that will happen.
2. **Should a port count as visible behind its door?** Put a door that swings open and a port
   both at the front's center. The lean set is one figure, which is said to show both. README.md says
   that a feature counts as visible however crowded its spot is, and the page can't be told that one
   part covers another.
3. **Should "Save file" shorten a long title?** With a title of 234 letters, or 96 Japanese
   characters, no file arrived and the page said nothing. With 233 letters it saved. The file's name
   is the whole title. A browser with a window may ask for another name, and that couldn't be tried.
4. **Should a removed numeral be used again?** Add lid 12 and knob 14, remove the knob, and add a
   hinge. The hinge is 14, which a list that was already sent gives as the knob.
5. **Should a mended job have a notice?** A stored job with numerals 4 and 30 came back as 12 and 14,
   without a word. Only an earlier version of the page could have stored it.
6. **Is it right that the quote isn't always the lowest?**
   - The padlock's full set goes from 8 figures for 325 to 9 for 365 when FIG. 1 is taken from the
     front, top and right side. This is README.md's open question.
   - Take a knob on the front, and three hidden parts in each of the front and rear thirds, no two
     of a third in the same row or column, with the leftmost of each turning. The page takes two cuts,
     and 7 figures for 320. Three cuts would take 6 for 310.
7. **Should names such as "A button" and "AN fitting" get their "the"?** The captions read "showing
   AN fitting" and "with A button pressed". README.md gives the way round that, but the page doesn't.
8. **Do very large jobs matter?** On FIG. 1, no numerals overlapped with 40 parts, 3 pairs did with
   60, and 76 pairs with 90. With two mismatched sides, opening Matches took 0.1 s for 100 features
   without partners, 2 s for 300, and 79 s for 1,000.

## 2027-01-08, at 8051e6b

This review looked where the one above didn't. **It found one small bug,** in the figure list, and
none in the plan or the price.

### Bug: Hebrew and Arabic names stand beside the wrong numerals

- **Input.** Start with a bare box. Under Sides, add three features to the front, in this order:
  1. `מכסה` (lid), which becomes 12
  2. `ידית` (handle), which becomes 14
  3. `ציר` (hinge), which becomes 16
- **The right answer.** Under each caption, each numeral is beside its own part's name, as it is with
  English names: 12 lid, 14 handle, 16 hinge. That line is the key to the figure's numerals, and the
  form takes these names without complaint.
- **What the page did.** From left to right, the line under FIGS. 1 and 2 is grouped as
  "12 *hinge* 16", "*handle* 14", "*lid*". So the hinge has two numerals, the lid has none, and 12
  reads as the hinge. It's the same in the print styles, and with the Arabic names `غطاء`, `مقبض`
  and `مفصل`. The table of features and the list under Sides are right.

### What was tried

All of it was on the built site, in headless Chromium on Linux.

- 1,500 generated jobs against a separate model of the lean set, written from README.md: the fewest
  outside figures, ties, the order of figures, which side carries each line, and the broken lines.
- The geometry of those jobs' sketches, in both sets. Each section line passes through just the parts
  that its cutaway shows, its arrows agree with the way that the cutaway is seen, each part is in its
  spot, each area's circle is round its parts, and no line leaves the sheet.
- Three jobs crowded with cuts and enlarged areas, at each of the 343 proportions. With their widths
  measured in the browser, no labels touched in a sketch of up to 16 two-digit numerals.
- Jobs stored by the builds at 72818be and dff5a19, and a tab of each left open beside the new one.
  The jobs opened, and the old tab said that it couldn't save, and didn't erase the corner.
- The site in a subfolder, on plain HTTP and with storage blocked. Rates in ten browser languages,
  and in two tabs at once. Other programs' JSON files, and control characters and markup in names.
- The browser's own undo in the fields, a held Enter on Remove, the limit of 1,000 undos, "Replace"
  after another tab's change, a table of 600 rows, widths from 320 px, and cases 1 to 5 of the ticket
  in part.

### For the owner to decide

These are in addition to the eight above. The ones that could hurt most come first.

1. **Should a file with an unknown key be refused?** Such a key is ignored, so damage to a key's name
   changes the quote without a word. In the instant camera's file, the first `"motion"` changed to
   `"motiom"` gives 395 in place of 430, and `"all"` changed to `"alk"` gives no features, for 40.
   With `"cornor"`, a chosen corner becomes Automatic. Another program's
   `{"title":"My site","features":{"darkMode":true}}` opens as an empty job.
2. **Should the order of entry change the price?** On the front's middle row, put a tiny screw at the
   left, a tiny pin at the right, and one of each at the center. In that order it's 4 figures for
   140, and with the center's first it's 3 for 110. Both follow README.md's rule for like parts.
3. **Should an open job outlast clearing the browser's data?** When the site's data was cleared
   (through Chromium's debugging interface), the open tab swapped its job for the sharpener, with no
   notice and no Undo. So there was no chance to save it as a file.
4. **Should the page work in a high-contrast theme?** With forced colors, "Where it is" has no dots
   for the spots that are taken, and the chosen spot differs only by a shade of its border.
5. **Should a caption tell apart two parts with one name?** With two buttons on the front, of which
   one presses in, the caption says "with the button pressed", and not which. Hidden parts named
   "Screw" and "screw", which count as one name elsewhere, give "showing the Screw and the screw".
6. **Should the site open from a folder on disk?** SPEC.md says "with no server". Opened that way,
   index.html says "This page doesn't run from a file. Put it on a web server."
7. **Do two tabs need to be safe at the same instant?** When a script added a feature in each of two
   tabs within 10 ms, one was often lost without a word. At 50 ms none was, so it's not a risk by hand.

## 2027-01-08, the owner's answers

The bug above has been fixed, and so have long titles, unknown keys and the spots in a high-contrast
theme. Both matching sides stay in the full set when a chosen corner doesn't face one of them. The
owner wants no change for the other questions.

# Reviews

## 2027-01-08, at 423d795

**No bug was found.**

### What was tried

All of it was on the built site, in headless Chromium on Linux.

- 2,484 generated jobs of up to 44 features, in both sets, with Automatic and chosen corners, matching
  and mismatched sides, ticks and "Draw anyway". A separate checker read the page for SPEC.md's rules,
  the fewest cuts, moved and enlarged parts, the figures that captions and reasons cite, the table,
  the total, and labels that touch or leave the sheet. It didn't check that the lean set is the
  smallest.
- 3,331 random clicks, double clicks, keys and undos. After each, the Object and Motion answers and
  the table's numerals agreed with the stored job.
- Replacing a job and getting it back, two tabs taking turns, Back after another tab's change, a
  reload straight after an edit, a killed browser, and full or damaged storage.
- Saving and opening with odd titles, the same file twice, and files that were cut short, doubled,
  empty, in Latin-1, or had a byte order mark, a huge numeral or a damaged corner.
- Rates at their limits and in American, German and French forms, typing through an input method,
  printing in dark mode, and jobs of up to 1,000 features.

### For the owner to decide

None of these breaks a rule, or else it needs input that a user is unlikely to have. The ones that
could hurt most come first.

1. **Should a stored job that can't be read be kept aside?** With a stored job whose corner is
   `"up"`, the page warns and shows the sharpener. One click on "Lean set" then overwrites the stored
   job and clears the warning, and Undo gives the sharpener. The warning doesn't say that will happen.
2. **Should a port count as visible behind its door?** Put a door that swings open and a port
   both at the front's center. The lean set is one figure, which is said to show both. README.md says
   that a feature counts as visible however crowded its spot is, and the page can't be told that one
   part covers another.
3. **Should "Save file" shorten a long title?** With a title of 234 letters, or 96 Japanese
   characters, no file arrived and the page said nothing. With 233 letters it saved. The file's name
   is the whole title. A browser with a window may ask for another name, and that couldn't be tried.
4. **Should a removed numeral be used again?** Add lid 12 and knob 14, remove the knob, and add a
   hinge. The hinge is 14, which a list that was already sent gives as the knob.
5. **Should a mended job have a notice?** A stored job with numerals 4 and 30 came back as 12 and 14,
   without a word. Only an earlier version of the page could have stored it.
6. **Is it right that the quote isn't always the lowest?**
   - The padlock's full set goes from 8 figures for 325 to 9 for 365 when FIG. 1 is taken from the
     front, top and right side. This is README.md's open question.
   - Take a knob on the front, and three hidden parts in each of the front and rear thirds, no two
     of a third in the same row or column, with the leftmost of each turning. The page takes two cuts,
     and 7 figures for 320. Three cuts would take 6 for 310.
7. **Should names such as "A button" and "AN fitting" get their "the"?** The captions read "showing
   AN fitting" and "with A button pressed". README.md gives the way round that, but the page doesn't.
8. **Do very large jobs matter?** On FIG. 1, no numerals overlapped with 40 parts, 3 pairs did with
   60, and 76 pairs with 90. With two mismatched sides, opening Matches took 0.1 s for 100 features
   without partners, 2 s for 300, and 79 s for 1,000.

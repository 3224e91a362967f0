# Reviews

## 2027-01-08, of 830c4ea
One small bug. No wrong reading, example or list was found, and no panic.

### What was tried
- 6,000 random sentences with series, provisos, groups, repeats and opposites, against a new model written from README.md. It agreed on the readings, their lists and their examples.
- Every rewrite and deletion in 40,000 random files with labels, bullets, tabs, mixed line endings and a byte-order mark. None lost a word or a warning, or changed another clause.
- The built program in a terminal: long conditions, odd characters, pastes, fast keys, undo, windows down to 1 by 1, Ctrl-C, Ctrl-Z and SIGTERM.
- Files that were linked, missing, not UTF-8, changed or removed while open, or open in two editors. Files of 1 MB, as one line, one paragraph or 20,000 clauses, opened and saved in under a second.
- Not tried: a full disk, or a file that the user may not write to.

### Bugs
1. **After Tab, Enter doesn't finish a draft.** This is minor, since Tab leads back to the wording.
   - Input: press `a`, type `We cover [flood] or [storm] and [occupied].`, press Tab as if to scroll the readings, and press Enter.
   - Right answer: the clause is added and saved. The panel still says "Enter to finish", README.md says that too, and Enter works from another panel while choosing.
   - What it did: nothing, and the file stayed empty. The only key on the help line is "escape discard", which drops the draft for good. Enter worked after two more Tabs.

### Gaps that could hurt, for the owner to decide
These all follow README.md or NOTES.md, and earlier tickets settled those marked †. The first five are green when they shouldn't be trusted.

1. **A proviso in the next sentence.** `We cover [flood] or [storm]. Provided that [occupied].` is two green clauses. In `We cover [flood] or [storm]. This doesn't apply if the home is empty. We cover [theft].`, the flood clause is green and the warning goes on the theft clause.
2. **An abbreviation.** † `We cover [flood] or [storm] under s. 4 if [occupied].` is two green clauses, though it has two readings. Rewriting the first puts a blank line between "s." and "4".
3. **A comma that isn't a series'.** `For [tenants], [fire] or [theft] is covered.` is read as "[tenants] or [fire] or [theft]". † `We cover [fire], [theft] if [occupied] and [alarmed].` is read as needing all four, since the last "and" closes the series.
4. **Words that don't warn.** `We cover any of [fire], [theft] and [flood].` is read as needing all three. `We cover [flood] or [storm] only in England, save for basements.` has no warning.
5. **Connecting words inside brackets.** `We cover [flood or storm and the home is occupied].` is one condition.
6. **A list can leave its item.** † Rewriting the second sentence of `   (a) [fire]. We also cover [flood] or [storm] and [occupied].` puts it at the left edge, outside (a), and the `   (b)` below is then further right than the list. Rewriting an item's first sentence moves the next one, such as `The limit is £500.`, to the left edge. Rule 12 in NOTES.md and the top of README.md promise more than this. Also, `1)` isn't a label, so its list isn't indented.
7. **Opposites in other forms.** † `We cover [flood] or [storm] if ([occupied] or ([unoccupied] and [drained])).` has an example with both [occupied] and [unoccupied] false.
8. **Another program's change to the file isn't shown.** The old wording and its verdicts stay on the screen. The user learns of it at her next change, which can't be saved and is only printed when she quits.

## 2027-01-08, second review, of 5d13678
Two small bugs, both in what the screen shows while choosing. No panic was found, and no wrong wording was saved. The code is as it was for the review above, so its bug and gaps still stand.

### What was tried
All of it was on the built program, in a terminal.
- 1,500 sessions of 150 random keys, pastes and resizes, on random files with odd spaces, line endings and scripts. The screen's library survives a panic and only reports it, so the output was searched for one. There was none, and undo brought back every byte each time.
- Alt, Ctrl and function keys in a draft, pastes of up to 5 MB, and pastes while browsing or deleting.
- Saves that fail part-way (under a limit on file size), a missing folder that's made later, a hard link, a 255-byte name, a folder or a device as the file, pipes in and out, and closing the terminal.
- About 30 pieces of wording as policies are laid out: lead-ins, dashes, quotes, footnotes, split paragraphs and lists changed by hand.
- Long conditions and deep indentation, at 80 by 24 and 80 by 12.
- Scrolling and typing in one clause of up to 1 MB took at most 0.1 s a key. A file of 3,000 clauses with 429 readings each took 10 s and 600 MB to open.
- Still not tried: a disk that's really full, or a user who may not write the file. The review ran as root.

### Bugs
1. **The preview of a far-indented list can't be read.** This is minor, since the saved list is right, and the preview is fine at 120 columns.
   - Input: in an 80 by 24 window, open a file with three tabs and then `(i) We cover [fire] or [smoke] and [occupied] or [let] and [alarmed] or [guarded].` Press Enter, Tab and End. Two tabs are enough with 8 conditions.
   - Right answer: the list that Enter would save, with its words legible and its nesting clear, since that's what she's agreeing to.
   - What it did: it left the panel's first 20 columns blank, and ran `[alarmed]` and `[guarded]` down the right edge, one letter to a row, with `…` in place of their bullets.
2. **The end of a long reading can't be reached in "Which do you mean?".** This is minor, since the preview and the example can be scrolled to show it.
   - Input: in an 80 by 24 window, press Enter on `We pay if [the home has been empty for more than 60 days] or [the heating was turned off in winter] and [the pipes were not drained] unless [a neighbour checked the home each week] or [the water was turned off at the mains] and [we agreed in writing] or [you were in hospital] unless [the home is let].`
   - Right answer: the selected reading can be read to its end, since that's where neighbouring readings differ.
   - What it did: reading 1 stops at `([the water was turned`, with three conditions unseen and no mark of the cut. Down and Page Down go on to the next reading, which is cut too.

### More gaps that could hurt, for the owner to decide
These follow README.md or NOTES.md, or neither speaks of them. The worst come first.

1. **A lead-in warns only on its first item.** In `We do not cover:⏎1. [flood] or [storm].⏎2. [wear] or [rot].`, item 1 has the warning and item 2 is green. With a blank line after the lead-in, the first item is green too. Exclusions are often laid out this way.
2. **Closing the terminal loses whatever would have been printed.** That's a draft, or with no file, all of the wording. The same would go for a change that couldn't be saved. No copy is kept, and the program refuses to start if its output goes to a file.
3. **A blank line cuts a list or a sentence with no warning.** A list that's followed by a blank line and then `    - [alarmed]`, lined up with its items, is a green list without that item, and a green clause. `We cover [flood] or [storm],⏎⏎[occupied] and [let].`, as after a page break, is two green clauses.
4. **A dash after the conditions becomes a bullet.** Rewriting `We cover [flood] or [storm] and [occupied] - see section 4.` puts `- see section 4.` straight below the list, in line with its first bullet, and the verdict is green. It looks like a second item, which rule 12 in NOTES.md seems meant to prevent.
5. **Look-alike characters hide a warning word.** `We don‘t cover [flood] or [storm].` is green with ‘, ʼ or ´ as its apostrophe. So is a clause whose "excluding" has a soft hyphen, or is hyphenated across two lines, as in text copied from a PDF.
6. **A clause that can cover nothing is green.** `We cover [flood] if [occupied] and [not occupied].` says "Every grouping covers the same cases", though the editor knows that those two are opposites.
7. **An example can still be impossible.** `We cover [under 18] or [ill] unless [over 65].` has 2 readings, and its example has both ages true.
8. **A save parts a file from its hard links.** The file's other name keeps the old wording, and nothing says so.

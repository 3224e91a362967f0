# Reviews

## 2027-01-08, of 830c4ea
One small bug. No wrong reading, example or list was found, and no panic.

### What was tried
- 6,000 random sentences with series, provisos, groups, repeats and opposites, against a new model written from README.md. It agreed on the readings, their lists and their examples.
- Every rewrite and deletion in 40,000 random files with labels, bullets, tabs, mixed line endings and a byte-order mark. None lost a word or a warning, or changed another clause.
- The built program in a terminal: long conditions, odd characters, pastes, fast keys, undo, windows down to 1 by 1, Ctrl-C, Ctrl-Z and SIGTERM.
- Files that were linked, missing, not UTF-8, changed or removed while open, or open in two editors. Files of 1 MB, as one line, one paragraph or 20,000 clauses, opened and saved in under a second.
- Not tried: a full disk, or a file that the user may not write to.

### Bugs
1. **After Tab, Enter doesn't finish a draft.** This is minor, since Tab leads back to the wording.
   - Input: press `a`, type `We cover [flood] or [storm] and [occupied].`, press Tab as if to scroll the readings, and press Enter.
   - Right answer: the clause is added and saved. The panel still says "Enter to finish", README.md says that too, and Enter works from another panel while choosing.
   - What it did: nothing, and the file stayed empty. The only key on the help line is "escape discard", which drops the draft for good. Enter worked after two more Tabs.

### Gaps that could hurt, for the owner to decide
These all follow README.md or NOTES.md, and earlier tickets settled those marked †. The first five are green when they shouldn't be trusted.

1. **A proviso in the next sentence.** `We cover [flood] or [storm]. Provided that [occupied].` is two green clauses. In `We cover [flood] or [storm]. This doesn't apply if the home is empty. We cover [theft].`, the flood clause is green and the warning goes on the theft clause.
2. **An abbreviation.** † `We cover [flood] or [storm] under s. 4 if [occupied].` is two green clauses, though it has two readings. Rewriting the first puts a blank line between "s." and "4".
3. **A comma that isn't a series'.** `For [tenants], [fire] or [theft] is covered.` is read as "[tenants] or [fire] or [theft]". † `We cover [fire], [theft] if [occupied] and [alarmed].` is read as needing all four, since the last "and" closes the series.
4. **Words that don't warn.** `We cover any of [fire], [theft] and [flood].` is read as needing all three. `We cover [flood] or [storm] only in England, save for basements.` has no warning.
5. **Connecting words inside brackets.** `We cover [flood or storm and the home is occupied].` is one condition.
6. **A list can leave its item.** † Rewriting the second sentence of `   (a) [fire]. We also cover [flood] or [storm] and [occupied].` puts it at the left edge, outside (a), and the `   (b)` below is then further right than the list. Rewriting an item's first sentence moves the next one, such as `The limit is £500.`, to the left edge. Rule 12 in NOTES.md and the top of README.md promise more than this. Also, `1)` isn't a label, so its list isn't indented.
7. **Opposites in other forms.** † `We cover [flood] or [storm] if ([occupied] or ([unoccupied] and [drained])).` has an example with both [occupied] and [unoccupied] false.
8. **Another program's change to the file isn't shown.** The old wording and its verdicts stay on the screen. The user learns of it at her next change, which can't be saved and is only printed when she quits.

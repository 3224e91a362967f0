# Notes

## Rules that must always hold
1. No way of grouping my clause, with its series and provisos, is missed, and none is made up.
2. Readings that agree on every combination of conditions that could happen count as one.
3. Each example really separates the readings shown: one covers it and the other excludes it.
4. The rewritten list has exactly the meaning that I chose.
5. The rewritten list keeps every condition's wording.
6. A clause with too many conditions, or one that can't be read, is marked as unchecked, and never as clear.
7. Wording that I didn't change stays as it was, and a change isn't lost without my being told.
8. Wrapping a line never makes an ambiguous or unchecked sentence look clear.
9. Choosing a reading never joins, drops or changes my lines above and below the conditions, apart from the punctuation and spaces next to the list.
10. Nothing is deleted until I've been able to read all of it, and have agreed.
11. Deleting a clause changes no line of wording that the clause isn't on.
12. Going by indentation, none of my other lines is ever part of a rewritten list, and the list stays in the item that its sentence was in, unless that sentence began in mid-line.
13. A clause with a warning word before or after its conditions is never green, however its lines are wrapped.
14. No reading splits what I put in parentheses.
15. A reading typed just as the screen shows it has one reading, with the same meaning.
16. No example has a condition and its opposite both true, or both false.
17. A clause is never green while a lead-in with a warning word reaches it.
18. Whenever the screen says "Enter to finish", Enter finishes my draft.
19. While I choose, I can read all of the selected reading and its list.

## Other rules
- "A unless B" means A and not B.
- A sentence is checked if it has up to 8 conditions, counting repeats.
- Two conditions in one sentence are opposites if one is just the word "not", a space and then the other, whatever their capitals, spacing and line breaks. A case could happen if just one of each such pair is true. Other differently worded conditions are independent, so an example may have both [under 18] and [over 65].
- [not not let] is the opposite of [not let], so in a sentence that also has [let], it's true just when [let] is. With no [not let] in the sentence, those two are independent.
- Conditions that differ only in capitals, or in how much space is around their words, are the same condition, as [Maße] and [Masse] are. Each mention keeps its own wording in a list, apart from spaces at its ends and line breaks, which become a space.
- Between two conditions, apart from the parentheses of groups, there's exactly one connecting word, or else exactly one comma or semicolon. Anything else, such as "and not", "and/or", ",," or "provided, that", leaves the clause unchecked, as do unmatched or empty brackets.
- A group may hold one condition, or all of them. A `(` with a comma or any word between it and the condition starts no group, and nor does one whose matching `)` has.
- A series is "outside parentheses" unless it's in a group, so `If water (such as [a], [b] or [c]) gets in, we pay.` is unchecked. Any letter or digit after the last condition counts as words, apart from labels after the sentence's end, as in `[c]. b.`, which a line break would give to the next clause.
- If a sentence is unchecked for several reasons, the advice is about what can't be read, then too many conditions, then a series that nothing closes, and last an opening phrase.
- "Covered" means that the bracketed conditions are met, even after "We don't cover". Such a clause gets a warning and counts as partly checked, going by the words that README.md lists.
- A lead-in reaches a clause if it reaches the clause's first line, even if the conditions are further down. A clause that's unchecked or has no brackets gets no warning, from a lead-in or from its own words.
- A lead-in's words are all those outside its own conditions, including the connecting words between them, and those of a list earlier in its clause. If its colon is inside a condition, that condition's words count too.
- A draft has the warnings of the lead-ins above the place where it will go.
- A warning of two words, such as "other than", is found unless the conditions or one of `, ; : . ? !` stand between them. So "other-than" warns, and "each other, than" doesn't.
- A blank line ends a clause. After a condition, so does a `.`, `?` or `!` before a space, unless what follows is in lower case, a comma, a semicolon, or any connecting word but a plain "if", "when", "where" or "while". A line break alone never does.
- The full stop of a label at the start of a line, after any indentation, ends no sentence. A label is a number such as 2 or 4.1, one letter, or a Roman numeral made of i, v and x, in either case.
- After a sentence's end, a line with a lower-case label such as `b.` starts a new clause if the words after the label would.
- Text with no brackets is kept and listed, but isn't checked. A sentence with one condition isn't rewritten.
- Of the cases that could happen, an example has as few true conditions as it can. A true [not occupied] counts like any other.
- While I choose, a warning takes at most a quarter of the screen's rows, and ends in an ellipsis if it needs more. Space works from any panel, and a newly selected reading starts at its first part.
- The preview has the file's indentation if that leaves room for its words. Otherwise its leftmost line goes to the edge, and its levels are at most four columns apart. If my own lines have more levels than there are columns for (about 30, at 80 columns), some of those share a level, but the list's never do. A saved list is shown in the same way.
- A list gets a paragraph of its own, even if another clause shared its line. The words before the first condition go above it, and those after the last go below it, with their own line breaks and indentation. Those above get a colon, unless they end in `:`, `.`, `?` or `!`, or their last line has only bullets and labels. A line such as `- none of these` is left with no colon, even one that it had, so that it isn't taken for the list's heading. A lone full stop, and commas or semicolons next to the list, are dropped.
- A rewrite first drops each group's parentheses and the space just inside them, including line breaks. The rules for a list's layout apply to what's left.
- A list starts as far right as the line that held its first condition, even if that's an unindented second line of an item, and four columns further if that line starts with a bullet or a label. A sentence that began in mid-line moves to the left edge, and is measured from there.
- Words that followed the last condition on its line start as far right as the list. Lines that I broke myself keep their indentation, and if the one just below the list would be further right than the list's first line, the list moves right to match it. The next clause never moves a list, or keeps a bullet from giving way.
- A bullet that holds only the conditions gives way to the list, whose first line takes its place and its indentation. The lines above it then stay exactly as they are. A label never gives way, and nor does a bullet on a line above the first condition.
- The clause's words after the conditions are the bullet's own if they share the last condition's line, or start on the next line further right than the bullet. Such a bullet stays.
- For a list's layout, a bullet is `-`, `*`, `•` or `–`, and a label has a full stop or is in parentheses, as in `(a)`. Either needs a space after it. A tab counts as 8 columns, and a list is indented with spaces.
- The draft for `e` includes the indentation of the clause's first line, if the clause starts that line. An edit that makes a list sets it apart as a rewrite does.
- A list may be edited, and be any length. One whose lines or indentation no longer fit the form is unchecked, even if that's just a last item with no brackets. So is one where the next line of its clause is further right than its first line. A paragraph is taken for a list if any line is just a list's heading, such as `- all of these:`, however that line came about.
- Enter deletes whether or not the wording has been scrolled to its end. In a window that's too small to show any of the wording, it does nothing.
- A deleted clause that has its lines to itself takes the blank lines on one side: those below the file's first clause, those above its last, and otherwise those on the side with fewer, or below if they're equal.
- If another clause follows a deleted one on its line, it moves to where that began. If one only comes before, the space between them goes, and the spaces and line ending after the deleted one stay.
- A new clause goes at the end of the file, and starts a line and a paragraph of its own. Spaces and line breaks at the end of a draft are dropped, and a blank draft changes nothing. Undo goes back to when the editor was started, and skips an edit that left the wording as it was.
- A file has to be UTF-8. If it has CR LF line endings, new lines get them too, and a line that a rewrite or an edit keeps has the ending that it had.
- A file that someone else has changed isn't overwritten. A failed save is shown, and tried again at the next change and on leaving. If it still fails, the wording is printed and the exit code is 1.
- A draft that's interrupted by Ctrl-C or a signal is printed, and not saved.

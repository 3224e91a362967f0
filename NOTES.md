# Notes

## Rules that must always hold
1. No way of grouping my clause, with its series and provisos, is missed. None is made up, and none splits what I put in parentheses.
2. Readings that agree on every combination of conditions that could happen count as one.
3. Each example really separates the readings shown: one covers it and the other excludes it. It never has a condition and its opposite both true, or both false.
4. A reading typed just as the screen shows it has one reading, with the same meaning.
5. The rewritten list has exactly the meaning that I chose, and keeps every condition's wording.
6. Going by indentation, none of my other lines is ever part of a rewritten list, and the list stays in the item that its sentence was in, unless that sentence began in mid-line.
7. A clause with too many conditions, or one that can't be read, is marked as unchecked, and never as clear.
8. A clause is never green with a warning word before or after its conditions, or in a lead-in that reaches it.
9. Wrapping a line never makes a sentence look clear if it's ambiguous, is unchecked or has a warning word of its own.
10. Wording that I didn't change stays as it was. Choosing a reading never joins, drops or changes my lines above and below the conditions, apart from the punctuation and spaces next to the list. Deleting a clause changes no line of wording that the clause isn't on.
11. A change isn't lost without my being told.
12. Nothing is deleted until I've been able to read all of it, and have agreed.
13. While I choose, I can read all of the selected reading and its list.
14. Whenever the screen says "Enter to finish", Enter finishes my draft.

## Other rules
These are the rules that neither SPEC.md nor README.md gives.

### Reading a clause
- After a condition, a `.`, `?` or `!` before a space ends the sentence, unless what follows is in lower case, a comma, a semicolon, or a connecting word that continues it. A line with a lower-case label such as `b.` starts a new clause if the words after the label would.
- A label's name is a number such as 2 or 4.1, one letter, or a Roman numeral made of i, v and x, in either case. It may be indented and still count as starting its line.
- Conditions that differ only in capitals, or in how much space is around their words, are the same condition, as [Maße] and [Masse] are. Each mention keeps its own wording in a list, apart from spaces at its ends and line breaks, which become a space.
- [not not let] is the opposite of [not let], so in a sentence that also has [let], it's true just when [let] is. With no [not let] in the sentence, those two are independent.
- A group may hold one condition, or all of them.
- Parentheses that make no group don't keep a series from being taken for an opening phrase, so `If water (such as [a], [b] or [c]) gets in, we pay.` is unchecked. Any letter or digit after the last condition counts as words there, apart from labels after the sentence's end, as in `[c]. b.`, which a line break would give to the next clause.
- If a sentence is unchecked for several reasons, the advice is about what can't be read, then too many conditions, then a series that nothing closes, and last an opening phrase.
- A paragraph is taken for a list if any line is just a list's heading, such as `- all of these:`, however that line came about. Even a last item with no brackets leaves it unchecked.

### Warnings
- A warning of two words, such as "other than", is found unless the conditions or one of `, ; : . ? !` stand between them. So "other-than" warns, and "each other, than" doesn't.
- A clause that's unchecked or has no brackets gets no warning, from a lead-in or from its own words.
- A lead-in reaches a clause if it reaches the clause's first line, even if the conditions are further down. It reaches a draft if it reaches the place where that will go.
- A lead-in's words are all those outside its own conditions, including the connecting words between them, and those of a list earlier in its clause. If its colon is inside a condition, that condition's words count too.

### The screen
- "Covered" means that the bracketed conditions are met, even after "We don't cover".
- When an example is chosen for having the fewest true conditions, a true [not occupied] counts like any other.
- While I choose, a warning takes at most a quarter of the screen's rows, and ends in an ellipsis if it needs more. Space works from any panel, and a newly selected reading starts at its first part. Moving onto the reading that it's compared with swaps the two.
- The preview and a saved list's panel have the file's indentation if that leaves room for the words. Otherwise the leftmost line goes to the edge, and the levels are at most four columns apart. If my own lines have more levels than there are columns for (about 30, at 80 columns), some of those share a level, but the list's never do.
- In the preview, every line wraps within its indentation. In a saved list's panel, a line that doesn't start with `- ` wraps to the left edge.

### Rewriting
- A sentence with one condition isn't rewritten.
- A rewrite first drops each group's parentheses with the space just inside them, including line breaks. The rules below apply to what's left. For them, a bullet or a label needs a space after it, a tab counts as 8 columns, and a list is indented with spaces.
- A list gets a paragraph of its own, even if another clause shared its line. The words before the first condition go above it, and those after the last go below it. Those above get a colon, unless they end in `:`, `.`, `?` or `!`, or their last line has only bullets and labels. A line such as `- none of these` is left with no colon, even one that it had, so that it isn't taken for the list's heading. A lone full stop, and commas or semicolons next to the list, are dropped.
- A list starts as far right as the line that held its first condition, even if that's an unindented second line of an item, and four columns further if that line starts with a bullet or a label. A sentence that began in mid-line is measured from the left edge. Words that followed the last condition on its line start as far right as the list.
- When a bullet gives way, the list's first line takes its place and its indentation, and the lines above stay exactly as they are. A label never gives way, and nor does a bullet on a line above the first condition. Nor does one with words of its own after the conditions, which share the last condition's line or start on the next line further right than the bullet.
- The next clause never moves a list, or keeps a bullet from giving way.

### Adding, editing and deleting
- A new clause goes at the end of the file, and starts a line and a paragraph of its own.
- The draft for `e` includes the indentation of the clause's first line, if the clause starts that line. An edit that makes a list sets it apart as a rewrite does.
- Spaces and line breaks at the end of a draft are dropped, and a blank draft changes nothing. A draft that's interrupted by Ctrl-C or a signal is printed, and not saved.
- Enter deletes whether or not the wording has been scrolled to its end. In a window that's too small to show any of the wording, it does nothing.
- A deleted clause that has its lines to itself takes the blank lines on one side: those below the file's first clause, those above its last, and otherwise those on the side with fewer, or below if they're equal.
- If another clause follows a deleted one on its line, it moves to where that began. If one only comes before, the space between them goes, and the spaces and line ending after the deleted one stay.
- Undo goes back to when the editor was started, and skips an edit that left the wording as it was.

### The file
- If the file has CR LF line endings, new lines get them too, and a line that a rewrite or an edit keeps has the ending that it had.
- A failed save is shown, and tried again at the next change and on leaving. If it still fails, the wording is printed and the exit code is 1.

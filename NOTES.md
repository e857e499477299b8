# Notes

## Rules that must always hold
1. No field is ever read beyond the end of its report, and nothing that a device sends, or that a table of quirks says, can crash the driver.
2. A movement is exactly the number that the device sent, with its sign, at any width and position.
3. A report that repeats the one before it announces no position again.
4. An overflow report releases no button, and the bits that mark it move no axis.
5. No button sticks: unplugging a device releases every button that it held, once each.
6. Decoding a report never allocates.
7. The most specific quirk that matches my device is the one that's used, and it's applied whole or not at all.
8. A text quirk changes nothing that it doesn't name, and it names a field only by the words that the unrepaired outline shows for it. Adding a neighboring field to a line never moves buttons or keys to another page.
9. A description's notes never change a text quirk's effect, short of the format's limit on length.
10. If part of my device's description is left out, the listing says where and why.
11. Each report that's too short or has an unknown id is counted once, under its own reason, until the device is unplugged. The bytes beside a count all come from the latest report that it counts.

## Other rules
Neither SPEC.md nor README.md gives these.

### Events
- Releases come in order of page, and then of code.
- A report may have several distances for one axis. Different reports may each give an axis's position, and they share its last value.

### What's left out of a description
- A field is stepped over, and the later ones still work, if it has an unknown page, axis, flag or width, or is a list of keys whose first code is above its last. So is a position for an axis that already has one kept in that report, and if it has another fault too, its problem gives that other one.
- After an unknown, malformed or cut-off item, or a report inside a report, the rest of the fields are left out of just that report, since their places would be guesses. A run of buttons whose first code is above its last has no known size, and is malformed.
- A field that's even partly past the end of its report is left out whole.
- A report whose overflow marker can't be read, or could never match, is left out whole, since its overflows would release buttons.

### The outline's words
- `overflow none` is any marker whose width is 0, whatever its offset and value.
- `buttons 3-1` has words, though it's malformed. An axis or buttons with a number or a flag that has no word is an `item`, and so is a report inside a report, which has its own line in the outline too.
- The outline doesn't show notes, well-formed groups or an item that's cut off, so no line can name them. One that's cut off breaks a row, even if it's a note.

### Reading a table
- A tab counts as a space, hex digits may be in either case, and a byte order mark at the start is ignored. A carriage return in the middle of any line, even a comment, is refused. One at either end counts as a space.
- A range or a device's id is one word, with no space inside. Spaces around a repair's `:`, `->` and commas are optional.

### Applying a quirk
- Two finds of a run that overlap are still two.
- Pages are compared by number, so two unknown ones differ. A line that's found twice, or shares something with an earlier one, is listed for that and not for its pages.
- A NEW run that the driver would leave out, such as `x 40`, is accepted, and the listing then has the usual problem.
- Lengths are judged once every line fits, on all of the repairs together. If an item would be too long, the listing quotes the line that adds the most to it, and the problem is at that line's report.
- A group or a report that's cut off can be repaired, and then lacks as many bytes as before.
- If two of a quirk's patches overlap, each is judged against the bytes that the device sent, and the later one's replacement wins. So firmware that has both repairs doesn't fit the earlier patch, if the later one changed part of its replacement.

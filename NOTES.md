# Notes

## Open questions
None.

## Rules that must always hold
1. No field is ever read beyond the end of its report, and nothing that a device sends, or that a table of quirks says, can crash the driver.
2. A movement is exactly the number that the device sent, with its sign, at any width and position. The bits that mark an overflow never move an axis in that overflow.
3. The most specific quirk that matches my device is the one that's used.
4. No button sticks: unplugging a device releases every button that it held, once each.
5. An overflow report releases no button.
6. Decoding a report never allocates.
7. If part of my device's description is left out, the listing says where and why.
8. A quirk is applied whole or not at all.
9. A report that repeats the one before it announces no position again.
10. A text quirk changes nothing that it doesn't name.
11. A description's notes never change a text quirk's effect, short of the format's limit on length.
12. Each report that's too short or has an unknown id is counted once, under its own reason, until the device is unplugged.
13. The bytes on a line of refused reports all come from the latest report that it counts.
14. Adding a neighboring field to a line never moves buttons or keys to another page.
15. A line finds a field only by the words that the unrepaired outline shows for it.

## Other rules
- The earlier quirk in the table wins a tie, so a site can put its own ahead of the known ones. The listing names those that lost.
- When the winning quirk doesn't fit, no broader one takes its place, and the device runs unrepaired.
- An overflow report presses no button, since a keypad that has lost count can show keys that nobody touched.
- Of two reports with one id, the first counts, with its own marker or lack of one. If it's left out, so is the second, and that id isn't decoded.
- Unplugging moves no axis, since a description doesn't say where one rests.
- A report that's shorter than its description says is refused whole. A longer one is decoded, and its extra bytes are ignored.
- `poll` offers a device a buffer of 64 bytes, or of 256 if it describes a report that needs more. A device copies as much as fits. If that report is refused, the listing shows just those bytes, and doesn't say that there were more.
- A report that's too short is counted as that, even if the bytes that came match its overflow marker.
- A button that several reports name is held until none of them holds it.
- Releases come in order of page, and then of code.
- A field with an unknown page, axis, flag or width is stepped over, and the later fields still work.
- So is a list of keys whose first code is above its last, since its size is known. Such a run of buttons has no known size, and is malformed.
- Once a report has a position for an axis that's kept, each later one for that axis is stepped over. If it has another fault too, such as its width, its problem gives that one. Distances may repeat, and different reports may each give an axis's position, and share its last value.
- After an unknown, malformed or cut-off item, or a report inside a report, the rest of that report's fields are left out, since their places would be guesses. Other reports still work.
- A field that's even partly past the end of its report is left out whole.
- A report whose overflow marker can't be read, or could never match, is left out whole, since its overflows would release buttons.
- Nothing inside a report that's left out is compiled, or listed. The outline and text quirks do see it.
- A NEW run that the driver would leave out, such as `x 40`, is accepted, and the listing then has the usual problem.
- If two of a quirk's patches overlap, each is judged against the bytes that the device sent, and the later one's replacement wins. So firmware that has both repairs doesn't fit the earlier patch, if the later one changed part of its replacement.
- In a table, a tab counts as a space, hex digits may be in either case, and a byte order mark at the start is ignored. A carriage return in the middle of any line, even a comment, is refused. One at either end counts as a space.
- A range or a device's id is one word, with no space inside. `3-3` is a range, so any name may follow it. Spaces around a repair's `:`, `->` and commas are optional.
- The longer of two runs is the one with more fields, whatever their bits. Two finds of a run that overlap are still two.
- `overflow none` is any marker whose width is 0, whatever its offset and value.
- `buttons 3-1` has words, though it's malformed. An axis or buttons with a number or a flag that has no word is an `item`, and so is a report inside a report, which has its own line in the outline too.
- `item` never finds a note or a well-formed group, since the outline doesn't show those.
- An item that's cut off, even a note, isn't in the outline, can't be named, and breaks a row. A group or a report that's cut off can still be repaired, and then lacks as many bytes as before.
- Notes and groups stay where they are when the fields around them are replaced, even a group that's left empty.
- Pages are compared by number, so two unknown ones differ. A line that's found twice, or shares something with an earlier one, is listed for that and not for its pages.
- Lengths are judged once every line fits, on all of the repairs together. If an item would be too long, the listing quotes the line that adds the most to it, and the problem is at that line's report.

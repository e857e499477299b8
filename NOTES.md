# Notes

## Open questions
There are none.

## Rules that must always hold
1. No field is ever read beyond the end of its report, and nothing that a device sends can crash the driver.
2. A movement is exactly the number that the device sent, with its sign, at any width and position. The bits that mark an overflow never move an axis in that overflow.
3. The most specific quirk that matches my device is the one that's used.
4. No button sticks: unplugging a device releases every button that it held, once each.
5. An overflow report releases no button.
6. Decoding a report never allocates.
7. If part of my device's description is left out, the listing says where and why.
8. A quirk is applied whole or not at all.
9. A report that repeats the one before it announces no position again.

## Other rules
- The earlier quirk in the table wins a tie, so a site can put its own ahead of the known ones. The listing names those that lost.
- When the winning quirk doesn't fit, no broader one takes its place, and the device runs unrepaired.
- An overflow report presses no button, since a keypad that has lost count can show keys that nobody touched.
- Of two reports with one id, the first counts, with its own marker or lack of one. If it's left out, so is the second, and that id isn't decoded.
- Unplugging moves no axis, since a description doesn't say where one rests.
- A report that's shorter than its description says is refused whole. A longer one is decoded, and its extra bytes are ignored.
- `poll` offers a device a buffer of 64 bytes, or of 256 if it describes a report that needs more. A device copies as much as fits.
- A button that several reports name is held until none of them holds it.
- Releases come in order of page, and then of code.
- A field with an unknown page, axis, flag or width is stepped over, and the later fields still work.
- So is a list of keys whose first code is above its last, since its size is known. Such a run of buttons has no known size, and is malformed.
- Once a report has a position for an axis that's kept, each later one for that axis is stepped over. If it has another fault too, such as its width, its problem gives that one. Distances may repeat, and different reports may each give an axis's position, and share its last value.
- After an unknown, malformed or cut-off item, or a report inside a report, the rest of that report's fields are left out, since their places would be guesses. Other reports still work.
- A field that's even partly past the end of its report is left out whole.
- A report whose overflow marker can't be read, or could never match, is left out whole, since its overflows would release buttons.
- Nothing inside a report that's left out is looked at, or listed.
- If two of a quirk's patches overlap, each is judged against the bytes that the device sent, and the later one's replacement wins. So firmware that has both repairs doesn't fit the earlier patch, if the later one changed part of its replacement.

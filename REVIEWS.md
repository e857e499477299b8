# Reviews

## 2027-01-08, at 6c30d85
**No bug found.**

### What was tried
All of it went through a caller outside the project, which imports the package.
- 30,000 generated descriptions, nearly half of them damaged or cut off, with 60 reports each, polled or decoded, and then an unplug. Events and their order, outcomes, problems' offsets and the refused reports all matched a new model written from FORMAT.md, README.md and NOTES.md.
- 30,000 generated text quirks on runs of fields, with groups, notes, repeated fields and repeated ids. Each fitted or not as README.md says, and gave the listing and outline of the description that was expected.
- Odd tables (a byte order mark, tabs, CRLF, non-ASCII names, huge and signed numbers, missing parts), patches at and past a description's end, README.md's three programs, and the demo.
- Large input: 100,000 tied quirks, 8,000 nested groups with 5,000 repairs, 256 reports of 2,040 slots each, and a 16 MB description. The slowest was a quirk of 13,000 lines whose last doesn't fit, at 2.6 s.

### For the owner to decide
Each of these was seen, and is what README.md or NOTES.md allows, but could hurt a user. With the first five, the listing can still say "fully understood".

1. **README.md's cure for "found twice" can move buttons to another page.** Report 1 has size 2, with `buttons 1-8` in a keyboard group and then `buttons 1-8` in a pointer group, and the second run is really active low. `buttons 1-8 -> buttons 1-8 active low` is found twice, so staff add the neighbor: `report 1: buttons 1-8, buttons 1-8 -> buttons 1-8, buttons 1-8 active low`. Now the click `01 00 fe` gives *keyboard* button 1 pressed, since NEW takes the page of OLD's first field. The outline shows no pages, and only the listing's line for those bits shows the change. Should a line that spans two pages keep them, or be refused?
2. **A table whose lines end in CR alone loads as no quirks, with no error, if it starts with a comment,** as README.md's example does. `# c\rquirk 0007:0001 1 a\rreport 1: x 8 -> x 8 signed\r` gives an empty list. NOTES.md refuses a carriage return only in a `quirk` or `report` line.
3. **`quirk 0007:0001 0 - 3 Name` is for revision 0 alone,** and is named "- 3 Name". Revision 1 runs unrepaired.
4. **A mistyped left side passes for already mended** if the right side is anywhere in the report. With `x 8, y 8 signed`, the line `x 9 -> y 8 signed` changes nothing, and the listing says "Quirk chosen".
5. **A long polled report is shown cut, with no sign of it.** One of 100 bytes with an unknown id is listed as 64 bytes, even if the description declares it and it was left out. Staff could take that for its size, though the device told `poll` the real one.
6. **An overflow releases keys when the marker never reaches the driver.** Keypad 1a10:0020 with six slots (size 7) doesn't fit its known quirk, so after `01 00 04 00 00 00 00 00`, the overflow `01 00 01 01 01 01 01 01` releases key 4. The same happens when only the second of two reports with one id has the marker. README.md gives both as limits.
7. **Unplugging leaves an axis where it was.** The sample pedals send `01 c6 ff` and are unplugged. The button is released, and the throttle stays at 1023. README.md gives this as a limit.
8. **A report inside one that's left out has no problem of its own.** With report 2 inside a report 1 whose marker is unusable, `02 01` is refused as an unknown id. The outline has report 2, so README.md sends staff to "the problem that the listing gives", which names only report 1. Mending that one's marker would still leave report 2 inside it, and a table can't move it out.

# Reviews

## 2027-01-08, at 6c30d85
**No bug found.**

### What was tried
All of it went through a caller outside the project, which imports the package.
- 30,000 generated descriptions, nearly half of them damaged or cut off, with 60 reports each, polled or decoded, and then an unplug. Events and their order, outcomes, problems' offsets and the refused reports all matched a new model written from FORMAT.md, README.md and NOTES.md.
- 30,000 generated text quirks on runs of fields, with groups, notes, repeated fields and repeated ids. Each fitted or not as README.md says, and gave the listing and outline of the description that was expected.
- Odd tables (a byte order mark, tabs, CRLF, non-ASCII names, huge and signed numbers, missing parts), patches at and past a description's end, README.md's three programs, and the demo.
- Large input: 100,000 tied quirks, 8,000 nested groups with 5,000 repairs, 256 reports of 2,040 slots each, and a 16 MB description. The slowest was a quirk of 13,000 lines whose last doesn't fit, at 2.6 s.

### For the owner to decide
Each of these was seen, and is what README.md or NOTES.md allows, but could hurt a user. With the first five, the listing can still say "fully understood".

1. **README.md's cure for "found twice" can move buttons to another page.** Report 1 has size 2, with `buttons 1-8` in a keyboard group and then `buttons 1-8` in a pointer group, and the second run is really active low. `buttons 1-8 -> buttons 1-8 active low` is found twice, so staff add the neighbor: `report 1: buttons 1-8, buttons 1-8 -> buttons 1-8, buttons 1-8 active low`. Now the click `01 00 fe` gives *keyboard* button 1 pressed, since NEW takes the page of OLD's first field. The outline shows no pages, and only the listing's line for those bits shows the change. Should a line that spans two pages keep them, or be refused?
2. **A table whose lines end in CR alone loads as no quirks, with no error, if it starts with a comment,** as README.md's example does. `# c\rquirk 0007:0001 1 a\rreport 1: x 8 -> x 8 signed\r` gives an empty list. NOTES.md refuses a carriage return only in a `quirk` or `report` line.
3. **`quirk 0007:0001 0 - 3 Name` is for revision 0 alone,** and is named "- 3 Name". Revision 1 runs unrepaired.
4. **A mistyped left side passes for already mended** if the right side is anywhere in the report. With `x 8, y 8 signed`, the line `x 9 -> y 8 signed` changes nothing, and the listing says "Quirk chosen".
5. **A long polled report is shown cut, with no sign of it.** One of 100 bytes with an unknown id is listed as 64 bytes, even if the description declares it and it was left out. Staff could take that for its size, though the device told `poll` the real one.
6. **An overflow releases keys when the marker never reaches the driver.** Keypad 1a10:0020 with six slots (size 7) doesn't fit its known quirk, so after `01 00 04 00 00 00 00 00`, the overflow `01 00 01 01 01 01 01 01` releases key 4. The same happens when only the second of two reports with one id has the marker. README.md gives both as limits.
7. **Unplugging leaves an axis where it was.** The sample pedals send `01 c6 ff` and are unplugged. The button is released, and the throttle stays at 1023. README.md gives this as a limit.
8. **A report inside one that's left out has no problem of its own.** With report 2 inside a report 1 whose marker is unusable, `02 01` is refused as an unknown id. The outline has report 2, so README.md sends staff to "the problem that the listing gives", which names only report 1. Mending that one's marker would still leave report 2 inside it, and a table can't move it out.

## 2027-01-08, again, at 4220621
**No bug found.** This review looked where the one above didn't. It didn't check README.md's "What's proved".

### What was tried
All of it went through a caller outside the project. The generated cases matched a separate model, in a release build too.
- The order of events on 4,000 devices in and near the four quick shapes, with 200 reports each that change a little at a time. The reports queued up in the simulator, and each device ended with an unplug.
- Every line of the listing, with each problem's reason, for 30,000 descriptions that were fetched in uneven chunks. Most had `max_description_size` at their size or a byte either side, and those over it were refused.
- 10,000 quirks in code, with overlapping, empty and misplaced patches, and 5,000 text repairs of a size and a marker.
- About 7,000 text repairs that change the lengths of groups and reports, most of them cut off, with lengths on both sides of 256.
- By hand: a repair that ends at 65,535 bytes and at one more, an unplug at each chunk of `attach`, an endless description, more bad tables, and the known quirks on firmware that they weren't written for.
- Both benchmarks. An office report took 27 to 29 ns here and a lone mouse's 14 ns, where README.md gives 15 to 20 and about 3. That was one run of each, and may be the machine.

### For the owner to decide
Each of these was seen, and the documents allow it, but it could hurt a user. Unless it says otherwise, the listing says "fully understood".

1. **A driver decodes another device's reports if the two are swapped between polls.** The sample keypad holds key 4, and is unplugged. A simulated mouse becomes the current `Device` before the next poll, which finds nothing, so key 4 stays held. The mouse's `01 01 05 00 00 00` then presses *keyboard* buttons 224 and 5. README.md says that each device needs its own driver, but nothing tells the author of a `Device` that it must answer `:unplugged` first. Should the documents say so, or should `poll` notice?
2. **A quirk can break firmware that its maker has mended.** Both cases follow the table's rules, but README.md warns of neither.
   - The lines `x 8 signed -> y 8 signed` and `y 8 signed -> x 8 signed` swap a mended `x 8 signed, y 8 signed` too, so `01 05 00` moves y. Written as one line, the same swap leaves that device alone.
   - Staff copy `item 13` from the outline of a pedal whose one axis is unknown, and write `item 13 -> padding 8`. That also finds the mended `throttle 8 position`, so `01 00 40` gives no event.
3. **Three known quirks can harm later devices that describe themselves correctly,** since they cover every revision.
   - Keypad 1a10:0020 gets its marker in any report 1 of size 4 that has none. With `buttons 4-35`, `01 01 00 00 00` presses key 4. Then `01 00 01 00 00`, which is key 12 alone, counts as an overflow, and key 4 stays held.
   - Headset 3c30:0007 has its description replaced even if it sends one. With `dial 8 signed, buttons 1-8`, the turn `01 ff 00` presses buttons 1, 2 and 3.
   - Any device of vendor 2b20 with `buttons 1-3` in report 1 is taken for a pedal. A mouse's idle `01 00 00` presses all three pointer buttons.
4. **Commenting out only a `quirk` line gives its repairs to the quirk above.** After a quirk for 0007:0001 come `# quirk 0007:0002 1 b` and `report 1: buttons 1-8 -> buttons 1-8 active low`. The table loads, even with a blank line between the quirks, and 0007:0001's idle `01 00 00` presses eight buttons.
5. **README.md's step 1 says "Your quirk is used in place of the other", which holds only if yours is at least as specific.** `quirk 1a10:0001 0-3 Mine`, with step 3's revisions, loses to a known quirk on revision 2. Its repairs aren't made there, and the outline still has the other's. The listing does name the winner. The step doesn't work for the sample headset either: any text quirk that wins leaves it with an empty outline, and "not understood".
6. **A device that always sends more than it describes gets no sign in the listing.** If the sample mouse at revision 5 has 16-bit axes, `01 00 ff ff 00 00 00` gives x moved by -1 and a false y moved by 15. The ticket says that longer reports aren't counted, so staff can't see what it sent.
7. **A marker of 0 on a key's slot makes the last key stick until another is pressed, or an unplug.** With the sample keypad's fields and `overflow 0 in 8-15`, `01 00 04 00 00` presses key 4, and the idle `01 00 00 00 00` is an overflow.

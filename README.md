# inputs
A generic driver for mice, keypads, pedals and headset buttons that describe their own reports. It fetches a device's description ([FORMAT.md](FORMAT.md)), repairs it from a table of quirks, and compiles it into a flat list of bit extractions for each kind of report. Reports then become button and movement events, with no more parsing and no allocation.

## Using it
Add the package with `stet add DIR desk/inputs`, where DIR is this folder.

```stet
import desk/inputs
import desk/inputs/describe { buttons, distance, group, padding, report }
import desk/inputs/device { Device, Identity }
import desk/inputs/simulator { SimulatedDevice }

fn main() {
  description = group(:pointer, [report(1, 2, [buttons(1, 3), padding(5), distance(:x, 8)])])
  var mouse = SimulatedDevice(Identity { vendor: 7, model: 1, revision: 1 }, description)
  mouse.send([1, 0b001, 0xfe])

  with Device = edit mouse {
    var driver = inputs.attach()
    _ = driver.poll(event => Console.print("{event}"))  // x moved by -2, pointer button 1 pressed
    driver.unplug(event => Console.print("{event}"))  // pointer button 1 released
  }
}
```

| Call | What it does |
|-|-|
| `attach()` | Fetches the current `Device`'s description, and returns its driver. It fails if the device is unplugged, or sends more than `max_description_size`, which is 65,538 bytes by default. A description that a quirk replaces isn't fetched, and so may be any size. |
| `Driver(identity, description)` | Makes a driver from bytes that you already have. |
| `driver.poll(emit)` | Decodes the device's next report, or returns none if there isn't one. If the device has gone, it releases its buttons and returns `:unplugged`, as does every later call. |
| `driver.decode(report, emit)` | Decodes a report that you already have, and returns `:decoded`, `:overflow`, `:too_short`, `:unknown_id` or `:unplugged`. |
| `driver.unplug(emit)` | Releases every held button, and refuses later reports. |
| `driver.is_held(button)` | Says whether a button is down. |
| `driver.problems`, `driver.listing()` | Say what wasn't understood, as data or as text. The listing also counts the reports that were too short or had an unknown id. |
| `driver.outline()` | Gives the description, after any repair, in the words of a table of quirks. |
| `quirk_table.parse(text)` | Turns a table into quirks, or fails with the first bad line's number and why. |

Each device needs its own driver. A report's movements come first, then its releases, and then its presses, in the order of its fields. An overflow report changes no button, and skips each axis that shares a bit with its marker, so such a position keeps its last value. Its other axes still move.

demo/main.stet plugs in five faulty devices (`stet run demo/main.stet`).

## Speed
bench/office.stet mixes the reports of 500 mice, keyboards, pedals and headsets, and polls for half of them. A report takes 15 to 20 ns there, including the caller's own work, and a driver keeps about 600 bytes, and 544 more for refused reports. bench/main.stet times single and unusual devices: a lone mouse's report takes about 3 ns, and the most demanding description that `attach` takes by default compiles in about 7 ms. A table of 10,000 quirks is read in about 3 ms. Applying one takes microseconds for an ordinary device, and about 0.6 s for one with 13,000 lines.

These shapes of report get a quick plan. Any other has its extractions run one by one, which gives the same events and takes three to five times as long.

| Shape | Its fields | Where they are |
|-|-|-|
| Mouse | A run of buttons, and up to four signed distances | In the payload's first 8 bytes |
| Pedal or headset | A run of buttons, and up to three positions | In the first 8 bytes |
| Keyboard with slots | A run of modifiers, and then slots of 8 bits. It may have an overflow marker | In the first 8 bytes |
| Keyboard with a bitmap | Only buttons, in up to five runs of 64 bits. It may have an overflow marker | In a payload of 8 bytes or more |

## When a device is only partly understood
The driver keeps what it can be sure of, and the listing explains the rest. Each "byte" is an offset in the description, after any repair.

```text
Device 4d40:0009 revision 1: partly understood
Report 1, 4 bytes
  byte 13: bits 0-7 = pointer buttons 1-8
  byte 19: bits 8-15 = x distance, signed
Report 2, 1 byte
  byte 44: bits 0-3 = wheel distance, signed
Problems
  byte 25: item left out, because its tag, 0x44, is unknown
  byte 29: field left out, because it can't be placed after the item at byte 25
  byte 50: field left out, because it runs past the end of a 1-byte payload
```

## From a listing to a table of quirks
These steps mend that trackball.

1. **Get its outline,** which `driver.outline()` gives in the words that a table uses. It has a line for each id's first report, with its padding and whatever was left out.

   ```text
   report 1: size 4, overflow none, buttons 1-8, x 8 signed, item 44, y 8 signed
   report 2: size 1, overflow none, wheel 4 signed, pan 8 signed
   ```

   An outline comes after any repair, and your lines are judged before any. So if the listing names a quirk as chosen, first load just your `quirk` line, which then repairs nothing, and take the outline again. Your quirk has to be [at least as specific](#which-quirk-is-used) as the other. It's then used in its place, so it has to repeat any of that one's repairs that the device needs.

2. **Work out what each problem should have been,** from the maker's notes or from the device's reports. Use the device first, so that the listing shows any [refused reports](#refused-reports). Here the unknown item hides a byte, which costs y its place, and the pan has four bits and not eight.

3. **Write the table.** The `quirk` line takes the device from the top of the listing. In each repair, copy the left side from the outline, and put what's true on the right.

   ```text
   # Anything after the revisions is the quirk's name.
   quirk 4d40:0009 0-3 Trackball: a hidden byte
   report 1: item 44 -> padding 8
   report 2: pan 8 signed -> pan 4 signed
   ```

4. **Load it ahead of the known quirks.** One bad line refuses the whole table, with a message such as `line 3: 256 is more than the format can hold, which is 255`.

   ```stet
   import desk/inputs { Driver, known_quirks }
   import desk/inputs/quirk_table
   import desk/inputs/samples { trackball }
   import io

   fn main() {
     quirks = quirk_table.parse(io.read_text("quirks.txt")) + known_quirks
     driver = Driver(trackball.identity, trackball.description, quirks)
     Console.print("{driver.listing()}\n{driver.outline()}")
   }
   ```

5. **Read the listing and the outline again.** The listing should now say "fully understood", and "Quirk chosen: Trackball: a hidden byte". Check that the outline has each repair, since a line with a mistyped left side passes for already mended if its right side is there. If a line doesn't fit, the whole quirk is skipped, and the listing quotes the first such line:

   | The listing says | What to do |
   |-|-|
   | the description has no such report | Take the id from the outline. |
   | neither side is found | Copy the left side again, with all of its flags. |
   | its left side is found twice, or its right side | Add a neighboring field to both sides. |
   | it shares a field, size or marker with an earlier line | Join the two lines into one. |
   | its left side is on more than one page | Take a neighbor on the same page, or start the line at its buttons or keys. See [Limits](#limits). |
   | it would make an item longer than 65,535 bytes | Use fewer fields, or have the description replaced in code. |

### Refused reports
A device can be "fully understood" and still do nothing, since that verdict is only about its description. So move it and press its buttons while its driver polls or decodes, and then read that same driver's listing. If any report was too short or had an unknown id, it ends like this:

```text
Refused reports
  2 too short, last: 01 00 ff 0f 00 (size 4, not 5)
  1 with an unknown id, last: 09 2a
```

Each line has a count, and the latest such report in hex, id first. To see which bytes mean what, work one control at a time, and read the listing after each. Nothing clears the section, and overflows, reports that are longer than described and any that arrive after an unplug aren't counted.

- **Too short.** The first size is that of the payload that came, and the second is the one described, after any repair. Neither counts the id. If the device always sends that size, repair the size, and take out the fields that it doesn't send. An empty report shows as `last: empty`, and no quirk mends that. This mouse has no wheel:

  ```text
  quirk 1a10:0001 5 No wheel
  report 1: size 5 -> size 4
  report 1: y 12 signed, wheel 8 signed -> y 12 signed
  ```

- **An unknown id.** Look for the first byte among the outline's ids, which are in decimal. If it's there, that report was left out, so mend the problem that the listing gives. If it isn't, the description lacks that report. A table can't add one, so have the description replaced in code.

Then load your table, and use the device again, since a new driver starts with nothing counted. Its listing should still have no such section.

### The table's words
A quirk starts with `quirk VENDOR:MODEL REVISIONS NAME`. The vendor and the model are four hex digits each, and the model may be `*`. The revisions are written as `2`, `0-3` or `*`. Its repairs follow as `report ID: OLD -> NEW`, and a quirk with none exempts its devices from a broader one. Both sides are sizes, or both are markers, or both are runs of fields with commas between them. Blank lines, lines that start with `#`, extra spaces and CRLF are fine.

| | Example | Meaning |
|-|-|-|
| Size | `size 4` | The payload's bytes |
| Marker | `overflow none`, `overflow 1 in 8-15` | The value that marks an overflow, and its first and last bits |
| Field | `padding 5` | Bits that mean nothing |
| | `buttons 1-3`, `buttons 1-3 active low` | A bit for each code |
| | `keys 4-99 3 8` | The codes, the number of slots, and a slot's width |
| | `x 12`, `brake 8 signed position reversed` | An axis from FORMAT.md and its width, and then any of those three flags, in that order |
| | `item 44` | In OLD only, what the unrepaired outline shows as `item` with that tag in hex. It never finds a field that has words of its own |

- Each line is judged against the first report with its id, as the device sent it, even one that would be left out. So no line sees another's repair.
- **Write a swap as one line,** as in `y 8, x 8 -> x 8, y 8`, with any fields that lie between the two. Two lines can swap fields too, but they also swap them on firmware that its maker has mended, which brings the fault back.
- A run is found where the report has exactly those fields in a row, flags included. Notes and the edges of groups don't break a row.
- If only NEW is found, the device is already mended there. If both are, the run with more fields counts, and OLD wins a tie.
- NEW takes the place, and so the page, of OLD's first field, and the lengths around it change to match.
- If OLD counts, and either side has `buttons` or `keys` in any field but its first, OLD's fields must all be on one page. Here every field, even padding, an axis or an `item`, has its innermost group's page, and having no group is a page of its own.
- A line doesn't fit if neither side is found, if the side that counts is found twice, if that side shares anything with one that counted for an earlier line, or if it breaks the rule on pages. `driver.problems` then has `:quirk_mismatch` at that report's byte, or at 0 if there's no such report. Only the listing says which line it was.

### Quirks in code
A quirk that's written in code either patches some bytes or replaces the whole description. A patch fits if the device sent the bytes that it expects, or already sent the whole of its replacement, as mended firmware does. If one doesn't fit, none is written, and the problem is at the first such patch. This quirk mends the last of the trackball's problems:

```stet
import desk/inputs { Driver, known_quirks }
import desk/inputs/describe { distance }
import desk/inputs/quirks { Patch, Quirk, Target }
import desk/inputs/samples { trackball }

fn main() {
  patch = Patch { at: 50, expected: distance(:pan, 8), replacement: distance(:pan, 4) }
  quirk = Quirk {
    name: "Trackball: pan has four bits",
    target: Target { vendor: 0x4d40, model: 9, last_revision: 3 },
    repair: :patch([patch]),
  }

  driver = Driver(trackball.identity, trackball.description, [quirk] + known_quirks)
  Console.print(driver.listing())
}
```

### Which quirk is used
`attach` takes a list of quirks too, and both kinds can be in one. Only the most specific match is applied: one that names the model beats one for the whole vendor, then the one with fewer revisions wins, and then the earlier one.

### The known quirks
These are in core/known_quirks.stet.

| Device | It covers | It fits if report 1 has | What it does |
|-|-|-|-|
| Finch mouse | 1a10:0001, revisions 0 to 4 | `x 12` and `y 12` | Makes both signed |
| Finch mouse | 1a10:0001, revision 2 | Those, and `wheel 8 signed` | Also reverses the wheel |
| Finch keypad | 1a10:0020, every revision | `size 4`, `overflow none`, and the run `buttons 224-231, keys 4-99 3 8` | Adds `overflow 1 in 8-15` |
| Treadle pedals | Every model and revision of vendor 2b20 | The run `buttons 1-3, padding 3, throttle 10 position` | Makes the buttons active low |
| Murmur headset | 3c30:0007, revisions 0 and 1 | It always fits | Replaces the description with one of three headset buttons |

Each also fits a device that already has its repairs. A device that one covers but doesn't fit gets `:quirk_mismatch` and runs unrepaired, even if it has the same fault. So vendor 2b20's other devices work as they describe themselves, but are listed as partly understood until you exempt them. The keypad's quirk asks for its run by the line `item 80 -> buttons 224-231, keys 4-99 3 8`, which a listing may quote. No outline has that left side, so the line changes nothing.

## Limits
- **A device whose quirk doesn't fit runs unrepaired,** and no broader quirk takes its place. So a keypad whose quirk would have added an overflow marker releases its keys in an overflow. After `attach`, look for `:quirk_mismatch` in `driver.problems`. Then either don't use the device, or write a quirk for its model and revision, and put that ahead of the known ones.
- **Of two reports with one id, the first counts, with its own marker or lack of one.** If only the second has a marker, its overflows pass for real reports, and release buttons. Look for `:duplicate_report` in `driver.problems`, and write a quirk that gives the first one the marker, as in `report 1: overflow none -> overflow 1 in 8-15`.
- **A report inside one that's left out counts as its id's first for text quirks and the outline,** though the driver never decodes it. If a later report has that id, the driver decodes and lists the later one, which the outline doesn't show and a line with that id can't reach. Repair it with a quirk in code.
- **A table can't say which page buttons or keys are on.** So a line whose left side counts, and is on more than one page, doesn't fit if either side has `buttons` or `keys` after its first field. The outline shows no pages, but the listing gives those of buttons and keys. Split the line into one for each page, or take a neighbor that's on the same page. Or put the buttons first, with only axes or padding after them, as in `buttons 1-8, x 8 signed -> buttons 1-8 active low, x 8 signed`. If none of those finds the field just once, use a [quirk in code](#quirks-in-code).
- **After a single revision, a quirk's name can't start with a hyphen and then a digit,** with or without spaces between them. `0 - 3 Name` and `0 -3 Name` refuse the table, with "a range of revisions can't have a space in it". Write `0-3 Name`, or `0-0 -3 Name` if you did mean that name. Any name may follow a range or `*`.
- **The listing shows at most 256 bytes of a report with an unknown id,** since decoding never allocates. No description can declare a longer report. If `decode` is given one, its line ends as in `(first 256 of 300 bytes)`. A polled report shows just what `poll` took in, with no such ending. That's at most 64 bytes, or 256 if the driver kept a report that needs more.
- **Unplugging moves no axis,** since a description doesn't say where one rests. A pedal that's pulled out at full throttle stays there. When `poll` returns `:unplugged`, or you call `unplug`, put each axis that the device gave a position for back at rest yourself.

## What's proved
These hold for every description and report, with a quick plan or without. They speak of the reports and fields that the driver kept from the description, after any repair. That it keeps every usable one is only tested.

- **Safety.** No field is read beyond the end of its report. No description, report or table can cause a panic in attaching, polling, decoding, unplugging, reading a table or making an outline. `poll`, `decode` and `unplug` never allocate, and the last two always finish.
- **Placement.** Each report has the id, the size and the overflow marker that its header gives. Each field starts where the ones before it end, and has its description's width, codes, axis and flags. Which page a button is on, where a group or a report ends, and which of two reports with one id counts, are only tested.
- **Movements.** A report's movements are exactly its fields' numbers, in order, at every offset and every width from 1 to 32. A signed one has its sign extended, a backward distance is negated, and a backward position is mirrored. An axis has no event only if its distance is 0, its position hasn't changed, or it shares a bit with the marker in an overflow. A report keeps at most one position for each axis, and one that repeats the report before it announces no position again.
- **Buttons.** Until an unplug, the driver goes by the latest decoded report with each id, and a button is held just while one of those shows it down. A call emits one press or release for each button that it changes, and none for any other. The order of those events, and that movements come before them, are only tested.
- **Overflows.** A report is an overflow just when it's long enough and its marker matches. It then neither releases nor presses a button. An overflow that the description doesn't mark passes for a real report (see [Limits](#limits)).
- **Unplugging.** `unplug` emits one release for each held button, and nothing else. No button is held afterward, even if a late report arrives. `poll` releases them too when it finds that the device has gone.
- **Polling.** `poll` decodes just the bytes that arrived, or as many as fit in its buffer. The buffer has room for each kept report at its described size, so it may cut a longer report, or one with an unknown id.
- **Refused reports.** A report is refused only if it's too short, its id is unknown, or the device has been unplugged, and it then changes no button. The first two reasons each have a count, which starts at 0 and stops at 2^64 - 1. Until an unplug, each such report, polled or not, adds one to its own count. Its first 256 bytes, or those that `poll` took in, replace the ones that were kept for that reason. No other report, no idle poll and no unplug changes a count or those bytes.
- **Choosing a quirk.** `attach` uses the table that you give it. If any quirks match, the most specific is used, and the earlier one wins a tie. So a quirk for only some of another's devices never loses to that other.
- **Quirks in code.** A quirk's patches are all applied if each finds what it expects or its replacement, and otherwise none is. A description that already has every patch's replacement fits, and isn't changed. Replacing the whole description works however long the device's own is.
- **Text quirks.** Given the sizes, markers and fields that were read from a description, a line fits just when [the table's rules](#the-tables-words) say so. Either every repair is made or none is. None is made only if a line doesn't fit, or an item is judged too long. Every byte outside the OLD sides that it replaces is kept, in order, apart from the lengths of groups and reports. A line finds a field only by the words that the unrepaired outline has for it. Any `buttons` or `keys` that it replaces were on the page of its first field, where NEW goes. A device that's already mended for every line isn't changed. Reading the table's words, reading the description's fields and their pages, passing over its notes, writing a new size or marker, and working out the new lengths and whether they're too long, are only tested.
- **Problems.** Each item that the compiler comes to is either taken whole, or gets a problem at its offset. A field whose size is known, and that fits in its report, never costs the later ones their places, even if it's left out.

**What the driver tells you about a device is only tested.** That covers the outline's words and the whole listing, including that making the listing can't panic. It also covers that each problem reaches `driver.problems` with the right reason, and that a quirk which doesn't fit adds `:quirk_mismatch` there. How `attach` joins a description's chunks, the known quirks, `describe` and the simulator are only tested too. Nothing here covers what your own `emit` or `Device` does.

The claims are in inputs.stet, proved.stet, quirks.stet, quirk_table.stet and core/.

The tests compare the driver, and the refused reports in its listing, with a plain interpreter on generated devices, and the driver with a plain decoder on the benchmark's office and on devices in and near each quick shape. They try short histories of shared buttons for every pair of shapes, and check that no button sticks when a description is damaged. They compare text quirks with a plain model on generated descriptions, with notes and without, and check that adding neighbors to a line moves nothing to another page. The size of an item that you write with `describe`, the order of a target's revisions and the equal sizes of a patch's two halves are checked at run time.

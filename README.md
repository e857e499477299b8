# inputs
This Stet package is a generic driver for mice, keypads, pedals and headset buttons that describe their own reports. It fetches a device's description ([FORMAT.md](FORMAT.md)) and compiles it once. Reports then become button and movement events, with no more parsing and no allocation.

It's meant for support staff, who meet devices that describe themselves wrongly. The driver's *listing* says what it didn't understand, and you repair that with a *quirk*, which is a few lines in a table of text.

## Mending a device
Add the package to your project with `stet add DIR desk/inputs`, where DIR is this folder. The sample trackball has two faults, and this program repairs both. Save it as mend.stet, and run `stet run mend.stet`.

```stet
import desk/inputs { attach, known_quirks }
import desk/inputs/device { Device }
import desk/inputs/quirk_table
import desk/inputs/samples { trackball }
import desk/inputs/simulator { SimulatedDevice }

const own_table = """
  quirk 4d40:0009 0-3 Trackball: a hidden byte
  report 1: item 44 -> padding 8
  report 2: pan 8 signed -> pan 4 signed
  """

fn main() {
  var simulated = SimulatedDevice(trackball.identity, trackball.description)
  simulated.send([1, 1, 0xff, 0x55, 2])

  with Device = edit simulated {
    var driver = attach(quirk_table.parse(own_table) + known_quirks)
    _ = driver.poll(event => Console.print("{event}"))
    driver.unplug(event => Console.print("{event}"))
    Console.print("\n{driver.listing()}\n\n{driver.outline()}")
  }
}
```

Its output begins like this:

```text
x moved by -1
y moved by 2
pointer button 1 pressed
pointer button 1 released

Device 4d40:0009 revision 1: fully understood
Quirk chosen: Trackball: a hidden byte
```

To see five faulty devices at work, run `stet run demo/main.stet` in this folder. To write such a table yourself, take these steps.

1. **Use the device with an empty table, and read its listing and outline.** The driver keeps what it can be sure of, and the listing explains the rest. Each "byte" is an offset in the description. The *outline*, in the last two lines, gives each id's first report in a table's words, with its padding and whatever was left out.

   ```text
   Device 4d40:0009 revision 1: partly understood
   Report 1, 4 bytes
     byte 13: bits 0-7 = pointer buttons 1-8
     byte 19: bits 8-15 = x distance, signed
   Report 2, 1 byte
     byte 44: bits 0-3 = wheel distance, signed
   Problems
     byte 25: item left out, because its tag, 0x44, is unknown
     byte 29: field left out, because it can't be placed after the item at byte 25
     byte 50: field left out, because it runs past the end of a 1-byte payload

   report 1: size 4, overflow none, buttons 1-8, x 8 signed, item 44, y 8 signed
   report 2: size 1, overflow none, wheel 4 signed, pan 8 signed
   ```

   Both show the description after any repair, and your lines are judged before any. So if the listing names a quirk as chosen, load just a `quirk` line that [outranks it](#which-quirk-is-used), and take the outline again. Your quirk then has to repeat any of the other's repairs that the device needs, which it [can't do for a replacement](#limits).

2. **Work out what each problem should have been,** from the maker's notes, or from the device's reports, including any [refused ones](#refused-reports). Here the unknown item hides a byte, which costs y its place, and the pan has four bits and not eight.

3. **Write the table.** The `quirk` line takes the device from the top of the listing. In each repair, copy the left side from the outline, and put what's true on the right.

4. **Load it ahead of the known quirks,** as the program does. To keep it in a file, add `import io`, and parse `io.read_text("quirks.txt")`.

5. **Use the device, and read the listing and the outline again.** The listing should say "fully understood", name your quirk as chosen and show no refused reports. If a line [doesn't fit](#when-a-line-fits), the listing quotes it. Check that the outline has each repair, since a line with a mistyped left side passes for already mended if its right side is there.

## What's proved
These hold for every description and report, with a [quick plan](#speed) or without. They speak of the reports and fields that the driver kept from the description, after any repair.

- **Safety.** No field is read beyond the end of its report. No description, report or table can cause a panic in attaching, polling, decoding, unplugging, reading a table or making an outline. `poll`, `decode` and `unplug` never allocate, and the last two always finish.
- **Placement.** Each report has the id, the size and the overflow marker that its header gives. Each field starts where the ones before it end, and has its description's width, codes, axis and flags.
- **Movements.** A report's movements are exactly its fields' numbers, in order, at every offset and every width from 1 to 32. A signed one has its sign extended, a backward distance is negated, and a backward position is mirrored. An axis has no event only if its distance is 0, its position hasn't changed, or it shares a bit with the marker in an overflow. A report keeps at most one position for each axis, and one that repeats the report before it announces no position again.
- **Buttons.** Until an unplug, the driver goes by the latest decoded report with each id, and a button is held just while one of those shows it down. A call emits one press or release for each button that it changes, and none for any other.
- **Overflows.** A report is an overflow just when it's long enough and its marker matches. It then neither releases nor presses a button.
- **Unplugging.** `unplug` emits one release for each held button, and nothing else. No button is held afterward, even if a late report arrives. `poll` releases them too when it finds that the device has gone.
- **Polling.** `poll` decodes just the bytes that arrived, or as many as fit in its buffer. The buffer has room for each kept report at its described size.
- **Refused reports.** A report is refused only if it's too short, its id is unknown, or the device has been unplugged, and it then changes no button. The first two reasons each have a count, which starts at 0 and stops at 2^64 - 1. Until an unplug, each such report, polled or not, adds one to its own count. Its first 256 bytes, or those that `poll` took in, replace the ones that were kept for that reason. No other report, no idle poll and no unplug changes a count or those bytes.
- **Choosing a quirk.** `attach` uses the table that you give it. If any quirks match, the one that [ranks first](#which-quirk-is-used) is used. So a quirk for only some of another's devices never loses to that other.
- **Quirks in code.** A quirk's patches are all applied if each one [fits](#quirks-in-code), and otherwise none is. A description that already has every patch's replacement fits, and isn't changed. Replacing the whole description works however long the device's own is.
- **Text quirks.** Given the sizes, markers and fields that were read from a description, a line fits just when [the table's rules](#when-a-line-fits) say so. Either every repair is made or none is. None is made only if a line doesn't fit, or an item is judged too long. Every byte outside the OLD sides that it replaces is kept, in order, apart from the lengths of groups and reports. A line finds a field only by the words that the unrepaired outline has for it. Any `buttons` or `keys` that it replaces were on the page of its first field, where NEW goes. A device that's already mended for every line isn't changed.
- **Problems.** Each item that the compiler comes to is either taken whole, or gets a problem at its offset. A field whose size is known, and that fits in its report, never costs the later ones their places, even if it's left out.

The claims are in inputs.stet, proved.stet, quirks.stet, quirk_table.stet and core/. None covers what your own `emit` or `Device` does.

## What's only tested
- **What the driver tells you about a device.** This covers the outline's words and the whole listing, including that making the listing can't panic. It also covers that each problem reaches `driver.problems` with the right reason, and that a quirk which doesn't fit adds `:quirk_mismatch` there.
- **Parts of reading a description.** This covers that the driver keeps every usable report and field, which page a button is on, where a group or a report ends, and which of two reports with one id counts.
- **The order of events.** This covers the order of a report's button events, and that its movements come before them.
- **Parts of a text quirk.** These are reading the table's words, reading the description's fields and their pages, passing over its notes, writing a new size or marker, and working out the new lengths and whether they're too long.
- **The rest of the package.** That is the known quirks, `describe`, the simulator, and how `attach` joins a description's chunks.

Besides worked examples, the tests in tests/ compare the driver, its quick plans and text quirks with plain models on generated devices. They also try shared buttons and damaged descriptions.

The size of an item that you write with `describe`, the order of a target's revisions and the equal sizes of a patch's two halves are checked at run time.

## Reference
### Calls
Each device needs its own driver. To invent a device, write its description with the functions in describe.stet.

| Call | What it does |
|-|-|
| `attach(quirks)` | Fetches the current `Device`'s description, and returns its driver. The quirks are the known ones by default. It fails if the device is unplugged, or sends more than `max_description_size`, which is 65,538 bytes by default. A description that a quirk replaces isn't fetched. |
| `Driver(identity, description, quirks)` | Makes a driver from bytes that you already have, with the same default. |
| `driver.poll(emit)` | Decodes the device's next report, or returns none if there isn't one. If the device has gone, it releases its buttons and returns `:unplugged`, as does every later call. |
| `driver.decode(report, emit)` | Decodes a report that you already have, and returns `:decoded`, `:overflow`, `:too_short`, `:unknown_id` or `:unplugged`. |
| `driver.unplug(emit)` | Releases every held button, and refuses later reports. |
| `driver.is_held(button)` | Says whether a button is down. |
| `driver.problems`, `driver.listing()` | Say what wasn't understood, as data or as text. |
| `driver.outline()` | Gives the outline. |
| `quirk_table.parse(text)` | Turns a table into quirks. The first bad line refuses the whole table, with a message such as `line 3: 256 is more than the format can hold, which is 255`. |

A report's movements come first, then its releases, and then its presses. The presses, like the movements, are in the order of its fields. In an overflow, a position that shares a bit with the marker keeps its last value.

### Refused reports
A device can be "fully understood" and still do nothing, since that verdict is only about its description. If a driver has been given any report that was too short or had an unknown id, its listing ends like this:

```text
Refused reports
  2 too short, last: 01 00 ff 0f 00 (size 4, not 5)
  1 with an unknown id, last: 09 2a
```

Each line has a count, and the latest such report in hex, id first. To see which bytes mean what, work one control at a time, and read the listing after each. Nothing clears the section, but a new driver starts without one.

- **Too short.** Such a report is refused whole, even if its bytes match its overflow marker. The first size is that of the payload that came, and the second is the one described, after any repair. Neither counts the id. If the device always sends that size, repair the size, and take out the fields that it doesn't send. An empty report shows as `last: empty`, and no quirk mends that. This mouse has no wheel:

  ```text
  quirk 1a10:0001 5 No wheel
  report 1: size 5 -> size 4
  report 1: y 12 signed, wheel 8 signed -> y 12 signed
  ```

- **An unknown id.** Look for the first byte among the outline's ids, which are in decimal. If it's there, that report or [one around it](#limits) was left out, so mend the problem that the listing gives. If it isn't, the description lacks that report. A table can't add one, so have the description replaced in code.

### The table's words
A quirk starts with `quirk VENDOR:MODEL REVISIONS NAME`. The vendor and the model are four hex digits each, and the model may be `*`. The revisions are written as `2`, `0-3` or `*`, and the rest of the line is the name. Its repairs follow as `report ID: OLD -> NEW`, and a quirk with none exempts its devices from a broader one. Both sides are sizes, or both are markers, or both are runs of fields with commas between them. Blank lines, lines that start with `#`, extra spaces and CRLF are fine.

| | Example | Meaning |
|-|-|-|
| Size | `size 4` | The payload's bytes |
| Marker | `overflow none`, `overflow 1 in 8-15` | The value that marks an overflow, and its first and last bits |
| Field | `padding 5` | Bits that mean nothing |
| | `buttons 1-3`, `buttons 1-3 active low` | A bit for each code |
| | `keys 4-99 3 8` | The codes, the number of slots, and a slot's width |
| | `x 12`, `brake 8 signed position reversed` | An axis from FORMAT.md and its width, and then any of those three flags, in that order |
| | `item 44` | In OLD only, what the unrepaired outline shows as `item` with that tag in hex. It never finds a field that has words of its own |

**Write a swap as one line,** as in `y 8, x 8 -> x 8, y 8`, with any fields that lie between the two. Two lines can swap fields too, but they also swap them on firmware that its maker has mended, which brings the fault back.

### When a line fits
- Each line is judged against the first report with its id, as the device sent it, even one that would be left out. So no line sees another's repair.
- A run is found where the report has exactly those fields in a row, flags included. Notes and the edges of groups don't break a row.
- If only NEW is found, the device is already mended there. If both are, the run with more fields counts, and OLD wins a tie.
- NEW takes the place, and so the page, of OLD's first field, and the lengths around it change to match. Notes and groups stay, even a group that's left empty.
- If OLD counts, and either side has `buttons` or `keys` in any field but its first, OLD's fields must all be on one page. Here every field, even padding, an axis or an `item`, has its innermost group's page, and having no group is a page of its own.

If a line doesn't fit, the whole quirk is skipped. `driver.problems` then has `:quirk_mismatch` at that report's byte, or at 0 if there's no such report. Only the listing quotes the first such line, with one of these reasons:

| The listing says | What to do |
|-|-|
| the description has no such report | Take the id from the outline. |
| neither side is found | Copy the left side again, with all of its flags. |
| its left side is found twice, or its right side | The side that counts must be found just once, so add a neighboring field to both sides. |
| it shares a field, size or marker with an earlier line | The sides that count can't overlap, so join the two lines into one. |
| its left side is on more than one page | See the next paragraph. |
| it would make an item longer than 65,535 bytes | Use fewer fields, or have the description replaced in code. |

A table can't say which page buttons or keys are on. The outline shows no pages, but the listing gives those of buttons and keys. Split the line into one for each page, or take a neighbor that's on the same page. Or put the buttons first, with only axes or padding after them, as in `buttons 1-8, x 8 signed -> buttons 1-8 active low, x 8 signed`. If none of those finds the field just once, use a [quirk in code](#quirks-in-code).

### Quirks in code
A quirk that's written in code either patches some bytes or replaces the whole description. A patch fits if the device sent the bytes that it expects, or already sent the whole of its replacement, as mended firmware does. If one doesn't fit, none is written, and the problem is at the first such patch. A text quirk can move items, so take a patch's offset from the listing of a driver that has no quirks. This quirk mends the last of the trackball's problems:

```stet
import desk/inputs { Driver, known_quirks }
import desk/inputs/describe { distance }
import desk/inputs/quirks { Patch, Quirk, Target }
import desk/inputs/samples { trackball }

fn main() {
  patch = Patch { at: 50, expected: distance(:pan, 8), replacement: distance(:pan, 4) }
  quirk = Quirk {
    name: "Trackball: pan has four bits",
    target: Target { vendor: 0x4d40, model: 9, last_revision: 3 },
    repair: :patch([patch]),
  }

  driver = Driver(trackball.identity, trackball.description, [quirk] + known_quirks)
  Console.print(driver.listing())
}
```

### Which quirk is used
Text quirks and quirks in code can be in one list. Only the most specific match is applied: one that names the model beats one for the whole vendor, then the one with fewer revisions wins, and then the earlier one. The listing names those that lost.

### The known quirks
These are in core/known_quirks.stet.

| Device | It covers | It fits if report 1 has | What it does |
|-|-|-|-|
| Finch mouse | 1a10:0001, revisions 0 to 4 | `x 12` and `y 12` | Makes both signed |
| Finch mouse | 1a10:0001, revision 2 | Those, and `wheel 8 signed` | Also reverses the wheel |
| Finch keypad | 1a10:0020, every revision | `size 4`, `overflow none`, and the run `buttons 224-231, keys 4-99 3 8` | Adds `overflow 1 in 8-15` |
| Treadle pedals | Every model and revision of vendor 2b20 | The run `buttons 1-3, padding 3, throttle 10 position` | Makes the buttons active low |
| Murmur headset | 3c30:0007, revisions 0 and 1 | It always fits | Replaces the description with one of three headset buttons |

Each also fits a device that already has its repairs. Having the same fault isn't enough to make one fit. The pedals' quirk doesn't fit vendor 2b20's other devices, so they work as they describe themselves, but are listed as partly understood until you exempt them. The keypad's quirk asks for its run by the line `item 80 -> buttons 224-231, keys 4-99 3 8`, which a listing may quote. No outline has that left side, so the line changes nothing.

### Limits
These limits concern devices and their reports.

- **A `Device` must answer `:unplugged` before it gives another device's reports.** Otherwise the old driver keeps its buttons held, and decodes those reports as its own device's.
- **Unplugging moves no axis,** since a description doesn't say where one rests. A pedal that's pulled out at full throttle stays there. When `poll` returns `:unplugged`, or you call `unplug`, put each axis that the device gave a position for back at rest yourself.
- **A device that sends more than it describes gets no sign in the listing.** Such a report is decoded, and its extra bytes are ignored, so fields that are really wider give false events.
- **The listing shows at most 256 bytes of a report with an unknown id,** since decoding never allocates. No description can declare a longer report. If `decode` is given one, its line ends as in `(first 256 of 300 bytes)`. A polled report shows just what fit in `poll`'s buffer, with no such ending. That buffer has 64 bytes, or 256 if the driver kept a report that needs more.

These concern descriptions.

- **An overflow that the description doesn't mark passes for a real report,** and releases buttons.
- **A marker of 0 on a key's slot makes the idle report an overflow.** The last key then stays held until another is pressed or the device is unplugged, though the listing says "fully understood".
- **Of two reports with one id, the first counts, with its own marker or lack of one.** If it's left out, so is the second, and that id isn't decoded. Look for `:duplicate_report` in `driver.problems`. If only the second has a marker, write a quirk that gives it to the first, as in `report 1: overflow none -> overflow 1 in 8-15`.
- **A report inside one that's left out has no problem of its own,** since nothing in there is compiled or listed, and a table can't move it out. It still counts as its id's first for text quirks and the outline. If a later report has that id, the driver decodes and lists the later one, which the outline doesn't show and a line with that id can't reach. Repair it with a quirk in code.

These concern quirks.

- **A device whose quirk doesn't fit runs unrepaired,** and no broader quirk takes its place. So a keypad goes without the overflow marker that its quirk would have added. After `attach`, look for `:quirk_mismatch` in `driver.problems`. Then either don't use the device, or write a quirk for its model and revision, and put that ahead of the known ones.
- **A text quirk that outranks a replacement loses the replaced description.** Its lines apply to what the device sent, so it can't repeat the other quirk's repair. With `quirk 3c30:0007 0-1 Mine`, the sample headset is "not understood", and its outline is empty. Write your own replacement in code.
- **Commenting out only a `quirk` line gives its repairs to the quirk above,** even across a blank line. Comment out its repairs too.
- **After a single revision, a quirk's name can't start with a hyphen and then a digit,** with or without spaces between them. `0 - 3 Name` and `0 -3 Name` refuse the table, with "a range of revisions can't have a space in it". Write `0-3 Name`, or `0-0 -3 Name` if you did mean that name. Any name may follow a range or `*`.

### Speed
Times vary with the machine. These are the ranges from a few of them.

| Job | Time |
|-|-|
| Decoding a report in a busy office, with the caller's own work | 15 to 33 ns |
| Decoding a lone mouse's report | 3 to 14 ns |
| Compiling the most demanding description that `attach` takes by default | 7 to 11 ms |
| Reading a table of 10,000 quirks | 3 to 5 ms |
| Applying a quirk to an ordinary device | Microseconds |
| Applying a quirk of 13,000 lines | 0.6 to 2.2 s |

The first comes from bench/office.stet, which mixes the reports of 500 mice, keyboards, pedals and headsets, and polls for half of them. A driver there keeps about 600 bytes, and 544 more for refused reports. The others come from bench/main.stet.

These shapes of report get a quick plan, from core/quick/. Any other has its fields read one by one, which gives the same events and takes three to five times as long.

| Shape | Its fields | Where they are |
|-|-|-|
| Mouse | A run of buttons, and up to four signed distances | In the payload's first 8 bytes |
| Pedal or headset | A run of buttons, and up to three positions | In the first 8 bytes |
| Keyboard with slots | A run of modifiers, and then slots of 8 bits. It may have an overflow marker | In the first 8 bytes |
| Keyboard with a bitmap | Only buttons, in up to five runs of 64 bits. It may have an overflow marker | In a payload of 8 bytes or more |

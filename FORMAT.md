# The description format
A description is a series of items. Each has a tag (1 byte), the length of its body (2 bytes), and the body. Numbers are little-endian, and take one byte unless the table says otherwise.

| Tag | Item | Body | Bits in the report |
|-|-|-|-|
| 0x01 | group | page, and then more items | |
| 0x02 | report | id, payload size in bytes, overflow marker's offset (2 bytes), width and value, and then more items | |
| 0x10 | padding | bits (2 bytes) | bits |
| 0x11 | buttons | first code, last code, flags | one for each code |
| 0x12 | keys | first code, last code, slots, width from 1 to 32 | slots × width |
| 0x13 | axis | axis, width from 1 to 32, flags | width |
| 0x80 to 0xff | note | anything, which the driver ignores | |

Padding, buttons, keys and axes are *fields*. A report's fields follow one another from bit 0 of its payload, which is the lowest bit of the first byte.

- **group** sets the page of the buttons and keys inside it: 0 keyboard, 1 pointer, 2 headset or 3 pedal. Groups go around or inside reports, to any depth, and the innermost one counts.
- **report** describes one kind of report. On the wire, a report is its id and then its payload. It's an *overflow report* if the unsigned number at the marker's bit offset and width equals the marker's value. A width of 0 means that there's no marker. The marker may overlap a field, such as the first slot of a list of keys. It's in the header so that a driver which understands only some of the fields still recognizes an overflow.
- **buttons** has a bit for each code from the first to the last, which is 1 while that button is held. Flag 1 makes it 0 while it's held.
- **keys** lists the buttons that are held, with one code in each slot. A slot whose number is outside the first to the last code is empty.
- **axis** is 0 x, 1 y, 2 z, 3 wheel, 4 pan, 5 dial, 6 throttle, 7 brake or 8 clutch. Flag 1 means two's complement, flag 2 that it's a position and not a distance, and flag 4 that it runs backward. A backward distance is negated, and a backward position is mirrored within its range.

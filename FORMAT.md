# The format of a pack

A pack is the bytes `IRP` and 1 (the version), a stream of bits that's padded with zeros to a whole
byte, and the CRC-32 of all that, lowest byte first. Bits fill each byte from its lowest.

| Part | Bits |
|-|-|
| field(w) | An unsigned number of w bits, lowest first. A flag is a field(1) |
| number(k) | The code of order k at the top of src/bit_stream.stet. A plain `number` has order 0 |
| width, order | number(2) |
| sized(k) | number(k), and then that many bits |
| bytes | A number, zeros up to a byte boundary, and then that many bytes |
| array | A number n, a width w, and n field(w) |
| table | An array of the bit offsets at which its sections end, and then the sections |

## The stream
1. bytes: each device's name and a line feed, in order.
2. bytes: each distinct button name and a line feed.
3. width: the width of an index into the button names.
4. table: the devices.

## A device
A table of descriptions, and the width of a choice among them. Then buttons follow each other to the
end of the device's section. Each has:

1. Its name's index. A flag of 1 means one more than the previous button's, or 0 for the first
   button. After a flag of 0, the index is a field.
2. A field that chooses its description, and then its record. A choice that's one past the last
   description means that it's stored separately, as an order k and sized(9): a number(k) for each
   duration.

## A description
| Bits | Meaning |
|-|-|
| number(3) | How many bits each button stores |
| number, width | The shortest length of a button, and the width of what a button adds to it |
| number | The step of the corrections, or 0 if no button has any |
| order, order, order | Only if there's a step: for the size of a button's corrections, a pulse's correction and a gap's |
| flag | Whether it's biphase |
| array, array | The ticks of the on symbols, and of the off symbols |
| number, number | How many frames there are, and the one to go on from after the last |
| gap | The final gap, for a button that ends with one |
| frames | Each has a number of opening pulses, number(10) for each one's ticks, number(3) of symbols, runs, and a gap |

A **gap** is a flag and number(14) of ticks. If the flag is 1, they count from the start of the frame,
by the durations as they are before correction.

Durations alternate between on and off, and each frame begins and ends with an on. A **symbol** is one
duration. It takes just enough bits to index its level's array, which may be none, highest first.

In a **biphase** description, a symbol is instead one bit, and each array has a short and then a long.
If the bit is 1 and an on comes next, or it's 0 and an off does, it's played as two shorts. Otherwise
it's one long. If an on comes next after the last bit, a short is added.

The frame's **runs** supply the bits. A run has number(3), which is one less than its length, and a
flag. After a 1 come the run's bits, which are constant. After a 0 come a flag that says whether to
invert, and a field that's just wide enough to index the button's stored bits. The run is those bits,
from that index on.

## A described button's record
1. Its stored bits.
2. A field to add to the shortest length. A length is 2 for each frame after the first, plus 1 if the
   final gap follows the last frame.
3. If there's a step, a sized section of corrections, a number for each duration. 0, 1, 2, 3, 4… stand
   for 0, -1, 1, -2, 2… steps. Durations beyond the end of the section aren't corrected.

# The format of a pack

A pack is the bytes `IRP` and 1 (the version), a stream of bits that's padded with zeros to a whole
byte, and the CRC-32 of all that, lowest byte first. Bits fill each byte from its lowest.

| Part | Bits |
|-|-|
| field(w) | An unsigned number of w bits, lowest first. A flag is a field(1) |
| number(k) | The code of order k at the top of src/bit_stream.stet. A plain `number` has order 0 |
| width, order | number(2) |
| sized(k) | number(k), and then that many bits |
| bytes | A number, zeros up to a byte boundary, and then that many bytes |
| array | A number n, a width w, and n field(w) |
| table | An array of the bit offsets at which its sections end, and then the sections |

## The stream
1. bytes: each device's name and a line feed, in order.
2. bytes: each distinct button name and a line feed.
3. width: the width of an index into the button names.
4. table: the devices.

## A device
Buttons follow each other to the end of the device's section. Each has:

1. Its name's index. A flag of 1 means one more than the previous button's, or 0 for the first
   button. After a flag of 0, the index is a field.
2. An order k, and sized(9): a number(k) for each duration.

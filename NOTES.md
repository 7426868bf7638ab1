# Notes

## Open questions
None.

## Rules that must always hold
1. Every button plays back exactly the durations that I captured, under the name that I gave it.
2. A bit is treated as constant, copied or inverted only if that's true of every button that shares
   the description.
3. An odd button is stored separately, and doesn't spoil the packing of the others. A few odd buttons
   cost about what they would as a device of their own, and the others pack as well as without them.
4. A clean button of an ordinary remote takes only a few bits.
5. Playing a button needs no buffer, however long the button is.
6. A damaged pack is refused, and no pack can crash the player.
7. A pack that fails or is interrupted never destroys my captures or my previous pack.
8. A description carries no symbol that none of its own buttons sends, unless the format requires one,
   as it does a biphase description's short and long.
9. When most of a device's buttons were sampled at one interval and a few weren't, the few are stored
   separately whenever that takes fewer bits, whatever the interval, their place and the device's size.
10. A pack that an earlier version wrote still plays, even under names that are now refused, and an
    empty one still opens.
11. `pack` never saves a pack that has no buttons.
12. A pack that is refused, for whatever reason, leaves my previous pack as it was.
13. Cleaning never moves a duration further than I allowed, and never adds, drops, renames or reorders
    a device, a button or a duration.
14. Cleaned captures never make a larger pack than the originals.
15. What I type never finds a name that differs from it by more than the case of the letters A to Z.
16. Names are stored and printed with the capitals that I captured them with.
17. Within the limits that README.md gives, a cleaned button sends the code that I captured, in its own
    protocol's timings.
18. A comment after a line's content never becomes part of a name.

The search sometimes misses rules 3 and 9. The owner accepts the misses that README.md gives under
"Odd buttons", and both rules stay, with all of their tests. Rule 4 has the misses under "How small".

## Other rules
- A duration fits the controller's 32-bit timer, so it's from 0 to 4,294,967,295 ticks, and a longer
  one is refused.
- Neither the carrier frequency nor the length of a tick is stored, so the controller has to know them.
- A button is stored separately when that takes fewer bits: as a plain list of durations, or under a
  description of its own. So a device may have several descriptions, as a remote with two protocols does.
- In a device with odd buttons, every button takes a bit or two more to say where it's stored, since the
  format requires that. Those bits are counted in deciding what takes fewer.
- `pack` replaces an earlier pack or an empty file, and refuses to replace any other file. It won't
  write to a device, even /dev/null, or to standard output. It doesn't guard against standard error
  being sent into a pack, as by `-o /dev/stderr 2>> old.irp`, since even a refusal would land there.
- `pack` reports a bad line first, then captures with no buttons, and then an output that it refuses.
- `pack` prints its summary after it has saved. If it can't, the exit code is 2, but that isn't a
  refusal, and the new pack is in place.
- A name is any UTF-8 text without control characters, line separators or marks of text direction, less
  the spaces around it. Two devices can't have exactly the same one, and nor can two buttons of a
  device, but they may differ only in case. A button's name can't begin with `;`, since that line is a
  comment.
- `play` and `list` find a name whatever the case of its letters A to Z. A name that's exactly what I
  typed comes first, or rule 1 would break. Otherwise it's the first match that `list` prints, with
  no warning.
- The device is chosen before the button. If it lacks the button, `play` fails, even if a device whose
  name differs only in case has it.
- When a name is refused for a character, the message gives the line and the first such character by
  its number, as in U+200F, and never prints it. An empty name has a message of its own.
- Lines end with LF or CR LF. Captures with a CR in the middle of a line are refused for their line
  endings, even if the CR is in a name or the line has other mistakes, unless it isn't UTF-8.
- A button may have no durations, or end with an off, and a device may have no buttons.
- `unpack` keeps the order of devices and buttons, but not comments or spacing.
- `clean` may move a duration by `--ticks`, or by `--percent` of its captured value, whichever is more,
  and the limit itself is allowed. Both are whole numbers. A 0 stays 0, and no other duration becomes 0.
- `clean` gives the durations of one timing their median, which is the value that most have if there is
  one. The tolerance has no part in deciding what's one timing, and only says which durations may move.
- `clean` changes a device only if that saves at least 8 bits, so that the pack is sure to be smaller.
- When `clean` sets a gap to make its frame's time steady, a pulse that's too far to move counts as its
  timing's value, unless the gap had made up for it. So one bad duration doesn't also move the gap.
- `clean` leaves a rare pulse that's near no timing as it is, however wide the tolerance.
- `clean` takes each protocol of a device apart, and in doubt it keeps the jitter. So a button whose
  opening is off by more than the jitter is cleaned alone, unless its frame is as long as the others'.
- Among buttons of one shape, exact ones keep their own timings only if all are exact and each agrees
  with another, as from two code tables. Otherwise they're cleaned together, so a few exact buttons among
  learned ones take the learned timings.
- Gaps that follow the same opening and are within about a fifth of each other are one timing to `clean`,
  unless each value is common, or the pulses are exact and each value comes twice.
- `clean` prints its warnings and its summary after the captures, and not at all if those can't be printed.

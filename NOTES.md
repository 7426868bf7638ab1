# Notes

## Open questions
None.

## Rules that must always hold
1. Every button plays back exactly the durations that I captured, under the name that I gave it. Names
   are stored and printed with their capitals.
2. A bit is treated as constant, copied or inverted only if that's true of every button that shares
   the description.
3. A few odd buttons are stored separately, and cost about what they would as a device of their own,
   while the others pack as well as without them. A few that are off the interval that most were sampled
   at leave whenever that takes fewer bits, whatever the interval, their place and the device's size.
4. An exact button of an ordinary remote takes only a few bits.
5. A description carries no symbol that none of its own buttons sends, unless the format requires one,
   as it does a biphase description's short and long.
6. Playing a button needs no buffer, however long the button is.
7. A damaged pack is refused, and no pack can crash the player.
8. A pack that an earlier version wrote still plays, even under names that are now refused, and an
   empty one still opens.
9. `pack` never destroys my captures or my previous pack by failing or being interrupted. If it refuses,
   for whatever reason, my previous pack is as it was.
10. `pack` never saves a pack that has no buttons.
11. What I type never finds a name that differs from it by more than the case of the letters A to Z.
12. A comment after a line's content never becomes part of a name.
13. Cleaning never moves a duration further than I allowed, and never adds, drops, renames or reorders
    a device, a button or a duration.
14. Cleaned captures never make a larger pack than the originals.
15. Within the limits that README.md gives, a cleaned button sends the code that I captured, in its own
    protocol's timings.

The search sometimes misses rule 3. The owner accepts the misses that README.md gives under
"Odd buttons", and the rule stays, with all of its tests. Rule 4 has the misses under
"Structure that's missed".

## Other rules

### Captures
- A button may end with an off, and a device may have no buttons.
- A name is any UTF-8 text without control characters, line separators or marks of text direction, less
  the spaces around it. Two devices can't have exactly the same one, and nor can two buttons of a
  device. A button's name can't begin with `;`, since that line is a comment.
- When a name is refused for a character, the message gives the line and the first such character by
  its number, as in U+200F, and never prints it. An empty name has a message of its own.
- Lines end with LF or CR LF. Captures with a CR in the middle of a line are refused for their line
  endings, even if the CR is in a name or the line has other mistakes, unless it isn't UTF-8.
- `unpack` keeps the order of devices and buttons, but not comments or spacing.

### Packing
- A button is stored separately when that takes fewer bits: as a plain list of durations, or under a
  description of its own. The count includes the bits with which every button says where it's stored.
- `pack` replaces an earlier pack or an empty file, and refuses to replace any other file. It won't
  write to a device, even /dev/null, or to standard output. It doesn't guard against standard error
  being sent into a pack, as by `-o /dev/stderr 2>> old.irp`, since even a refusal would land there.
- `pack` reports a bad line first, then captures with no buttons, and then an output that it refuses.
- `pack` prints its summary after it has saved. If it can't, the exit code is 2, but that isn't a
  refusal, and the new pack is in place.

### Cleaning
- `--ticks` and `--percent` are whole numbers, and a move of exactly the limit is allowed.
- `clean` gives the durations of one timing their median, which is the value that most have if there is
  one.
- When `clean` sets a gap to make its frame's time steady, a pulse that's too far to move counts as its
  timing's value, unless the gap had made up for it. So one bad duration doesn't also move the gap.
- `clean` leaves a rare pulse that's near no timing as it is, however wide the tolerance.
- When `clean` is in doubt about a button's protocol, it keeps the jitter. So a button whose opening is
  off by more than the jitter is cleaned alone, unless its frame is as long as the others'.
- Among buttons whose frames and openings are alike, exact ones keep their own timings only if all are
  exact and each agrees with another, as from two code tables. Otherwise they're cleaned together, so a
  few exact buttons among learned ones take the learned timings.
- Gaps that follow the same opening and are within about a fifth of each other are one timing to `clean`,
  unless each value is common, or the pulses are exact and each value comes twice.
- `clean` prints its warnings and its summary after the captures, and not at all if those can't be printed.

# irpack

irpack is for an installer who needs hundreds of infrared remote controls to fit in a small wall
controller. You give it *captures*, which say how long each button turns the remote's light on and off.
It finds what a device's buttons have in common and stores that once, with a few bits for each button,
in a file called a *pack*. Every button plays back exactly the durations that you packed.

## An example
examples/remotes.txt has the captures of a TV and an amplifier. Run `stet build`, which writes the
program to tmp/main. Then clean the receiver's small errors out of the captures, pack them, and play
a button:

    $ tmp/main clean examples/remotes.txt --ticks 150 --percent 10 > tmp/cleaned.txt
    moved 119 of 689 durations, by at most 48 ticks
    $ tmp/main pack tmp/cleaned.txt -o tmp/remotes.irp
    packed 15 buttons of 2 devices in 195 bytes
    $ tmp/main play tmp/remotes.irp amplifier power
    936 847 1813 1739 1813 847 936 847 936 847 936 847 936 847 936 1739 936 847 1813 847 936

A *tick* is the unit of time that your captures count in, which here is a microsecond. So this button
turns the light on for 936 ticks, off for 847, on for 1,813 and so on. Cleaning is optional, and without
it this pack takes 299 bytes.

## The words used here
- A *duration* is the time for which the light is on, or off. It's called an *on* or an *off* for short.
- A *frame* is one message from the remote. A button that's held sends several.
- A *gap* is the long off after a frame, and the frame's own ons and offs are its *pulses*. Some remotes
  start their frames at a steady *period*, so their gaps vary.
- An *opening* is the pulses that begin a frame and send no bits, such as a long on and a long off.
- A *symbol* is one of the few lengths that the other pulses have. The choice of symbols sends the bits
  of the button's *code*. The example's TV sends an off of 560 for a 0, and one of 1690 for a 1.
- A *protocol*, such as NEC or Sony, is a maker's choice of openings, symbols and gaps. Their lengths are
  its *timings*.
- *Jitter* is the small error that a receiver adds to each duration as it learns a button. Captures that
  have none, as from a code table, are *exact*.
- A *description* is what a pack stores once for a group of buttons: their timings, and which of their
  bits are constant, or copy or invert others. Each button adds its remaining bits, and a *correction*
  wherever a duration differs from its timing.

## Everyday use
Captures are text. Each device has its name in brackets, and then a line for each button that gives its
on and off durations in whole ticks, beginning with an on:

    ; a comment
    [tv]
    volume up: 9000 4500 560 560 560 1690 560

| Command | What it does |
|-|-|
| `clean CAPTURES --ticks N --percent P` | Prints the captures without their jitter |
| `pack CAPTURES -o PACK` | Packs the captures |
| `explain CAPTURES` | Shows the descriptions that packing finds |
| `play PACK DEVICE BUTTON` | Prints one button's durations |
| `list PACK DEVICE` | Lists a device's buttons, or the devices if none is named |
| `unpack PACK` | Prints all the captures again |

Write `-` for the captures to read them from standard input. Put `--` before a name that begins with a
dash. The exit code is 1 for bad captures, a bad pack or an unknown name, and 2 for a wrong command line
or a file that can't be read or written.

### Cleaning
A pack has to keep the jitter that it's given, so for noisy captures it's nearly all corrections.
`clean` gives one value to the durations of a device that are one timing apart from jitter, and prints
the captures as `unpack` does. It writes no file, and prints nothing if a line is bad, so you can pipe it
into `pack -`.

The two options set the *tolerance*, and you can give one or both. A duration may move by `--ticks`, or by
`--percent` of its captured value, whichever is more. A duration that's further than that from its timing
stays as it was, and so does a 0, a button that fits no pattern, and a device that wouldn't get smaller.
A gap may be set so that its frame takes a steady time. The tolerance plays no part in finding the
timings, so a wide one doesn't merge them.

**Keep your original captures.** Cleaning can't be undone, and only your devices can say whether a
tolerance was too wide. "What cleaning can get wrong" says which remotes need care.

On standard error, `clean` says how much it moved, after a line for each button that has become the same
as an earlier one. Such a line means that a key was learned twice, or that the tolerance is too wide:

    [tv] volume down is now the same as volume up

### Seeing what was found
`explain` shows each description. Among a frame's bits, `0` and `1` are constant, `x` is a bit that each
button stores, `=` is a copy and `~` an inverse:

    $ tmp/main explain tmp/cleaned.txt
    [tv]
    description of power, mute, volume up, volume down, input, menu, ok, back
      symbols: on 560, off 560 1690
      frame 1: opening 9000 4500, bits 00100000 11011111 xxxx0xx0 ~~~~1~~1, gap 40020
      frame 2: opening 9000 2250, gap 96190
      repeats from frame 2
      bits 24-27: the inverse of bits 16-19
      bits 29-30: the inverse of bits 21-22
      size: 288 bits, and 9 bits a button, with 6 for its code
    stored separately: service
    [amplifier]
    description of power, mute, volume up, volume down, cd, tuner
      biphase symbols: on 936 1813, off 847 1739
      frame 1: opening none, bits 10100000 xxxxx
      size: 164 bits, and 12 bits a button, with 5 for its code

The TV's `service` button fits no description, so it's stored as a plain list of durations. The amplifier
has a *biphase* (Manchester) code, which sends each bit as a change from off to on, or from on to off.

### How names are found
`play` and `list` find a name whatever its capitals, so `living room tv` finds `Living Room TV`, and
`VOLUME UP` finds `Volume Up`. That works on the packs that you already have, and names are still stored
and printed as you captured them.
- Case means only A to Z and a to z. `ÉCRAN` finds `Écran`, but `écran` doesn't.
- The whole name has to match, with its spaces. A button is looked for only in the device that's found.
- Two devices, or two buttons of a device, may differ only in case. Type the exact name to get the one
  that you want. If you type neither exactly, you get the first that `list` prints, with no warning.

### How small a pack is
No protocol is built in. irpack finds bits in the lengths of ons or offs, with up to 16 lengths for each,
and in biphase codes. These sizes are for the 500 remotes of 40 buttons that test/remotes.py makes,
cleaned with the example's tolerance. Each set is about 9 MB of text, and is packed or cleaned in under a
second. They're generated, and no captures from real hardware have been tried.

| Captures | Pack, with names | Pack, once cleaned | `xz -9` of the text |
|-|-:|-:|-:|
| Exact | 57 KB | 57 KB | 215 KB |
| With jitter, sampled every 50 ticks | 465 KB | 64 KB | 664 KB |
| With jitter, counted in steps of 30.45 ticks | 1,681 KB | 65 KB | 816 KB |
| With jitter, to the tick | 1,814 KB | 65 KB | 2,536 KB |

## What is proved, and what is only tested
The compiler proves some rules for every input. The others are only tried on the inputs that the tests make.

### Proved
These rules begin with the captures as they were parsed, and end before any text is printed. Those about
packing and cleaning cover the runs that finish. The rest is under "Only tested".
- Every button of a new pack is found by its device's exact name and its own, and plays exactly its
  durations and no more. That isn't achieved by refusing to pack: the check below is proved to pass, for
  any pack of less than 128 TiB.
- A new pack stores each name with its capitals.
- In any pack, a name that's found differs from what you typed only in the case of A to Z. A device that
  matches is never reported as missing. A button is taken only from the one device that was found, and
  is never reported as missing if that device has a match.
- A bit is stored as constant, copied or inverted only if that holds for every button that shares the
  description, and each button's bits can be made again from what's stored. Reading a duration as the
  nearest symbol, which gives those bits, is only tested.
- No file can crash `play`, `list` or `unpack`, short of running out of memory.
- A controller allocates no memory to open a pack, find a button or play it. Each search for a button
  ends, and so does each request for a duration, though a forged button may be absurdly long.
- A pack is refused if its version or its CRC-32 is wrong.
- No command changes a file, except that `pack` saves a new pack. It looks at the path first, and saves
  only if it saw nothing there, or a regular file that it took to hold no other data. Telling captures
  from a pack is only tested.
- Every pack that's saved has a button that can be found by name. Captures are only refused for having
  no buttons if they have none.
- A refusal comes before anything is saved. Once `pack` has begun to save, it can only fail because the
  save does, or because the summary can't be printed.
- Cleaning never moves a duration further than the tolerance, makes one 0 or changes a 0. It never adds,
  drops, renames or reorders a device, a button or a duration. That a duration moves to the right timing,
  so that the button still sends the same code, isn't proved.
- The pack of cleaned captures is never larger than that of the originals, and a device is only changed
  if it then takes at least 8 bits less.
- `clean` changes no file, and prints nothing on standard output until it has read and cleaned everything.

### Checked on every run
- Before a pack is saved, the real player plays every button from its bytes, and the names and
  durations have to equal the captures. It's proved that nothing is saved that skipped this check.

### Only tested
- That a comment after a line's content never becomes part of a name, and a lost line break is refused
  between two buttons if the first has two durations or more.
- Reading the captures' text, apart from refusing a name that's used twice, and what `play`, `list`,
  `unpack`, `explain` and `clean` print, with `clean`'s options, warnings and summary.
- That the first match is taken when none is exact, and that a search in other capitals never takes a
  sound pack for a damaged one. Both are compared with a plain search.
- That the message for a refused name gives the first character at fault, for every character.
- That packing, cleaning and `explain` finish, and don't crash.
- That cleaning finds the right timings, and so that it helps at all. On the eight protocols below, alone
  or two to a remote, jitter of up to 40 ticks goes and exact captures are unchanged at any tolerance. The
  500 remotes pack to at most one and a half times their exact size.
- That a cleaned button sends its own code in its own protocol's timings, within the limits under "What
  cleaning can get wrong". That's tried on XMP-style remotes whose symbols are as close as those allow,
  on Zenith-style ones, and on pairs of like and unlike protocols with up to 100 ticks of jitter.
- That the structure is found and an exact button takes only its command's bits, on NEC, Samsung, Sony,
  Sharp, JVC, RC-MM, RC5 and RC6, and that it needs no corrections where two of those share a remote.
  A Zenith-style button takes only its command's bits too, with offs of up to 32 times the shortest.
  No bit relationship is missed, as compared with a plain search.
- That a few odd buttons cost about what they would as a device of their own. "Odd buttons" says how
  often that's missed.
- That a description has no symbol that none of its buttons sends, apart from a biphase one's short and
  long, which the format requires.
- That packs match FORMAT.md, by a second decoder. It reads ten protocols, exact and noisy, with seven
  kinds of odd button.
- That the packs of earlier versions still play, by those in src/samples/old_packs.
- That a crash while saving leaves the old pack or the new one.

## Limits

### What captures can hold
A duration is from 0 to 4,294,967,295 ticks, to fit the controller's 32-bit timer, and a longer one is
refused. Neither the carrier frequency nor the length of a tick is stored, so the controller has to know them.

`pack`, `explain` and `clean` refuse two kinds of line that would otherwise become a button by mistake:
- A comment needs a line of its own. Any other line is refused if it has a `;` anywhere after a `:` or a
  `]`, as `[amp] ; rack: 2` does.
- A button is refused if its name has a colon, any spaces or tabs, a whole number, one or more spaces or
  tabs, and a digit. A line break may be missing there, as in `power: 9000 4500 560mute: 9000 2250 560`.

Names such as `aspect 16:9`, `Input: 1`, `key ;` and `[x]` are allowed. So `[amp]:` is a button with no
durations, and not a device. Your earlier packs still play under names that are now refused, but you have
to mend those lines before you pack what `unpack` prints.

`pack` refuses captures that have no button at all, with exit code 1, and leaves the output as it was.
One button anywhere is enough, even with no durations. `explain` and `clean` accept captures with none.

Captures that are cut short after their first button can't be told from whole ones, so their pack
would replace your complete one. Export to a file, and check that the export succeeded before you pack:

    your-exporter > remotes.txt && tmp/main pack remotes.txt -o remotes.irp

### Structure that's missed
Some structure is missed, which makes a pack larger but no less exact:
- Symbols so close that their jitter meets, as RC-MM's are when it's sampled every 50 microseconds.
- Repeats whose gap is under six times a short off, as Dish's is. Each length of press then gets a
  description of its own.
- A symbol whose off is over 12 times a short one, unless over an eighth of the offs are at least as long,
  as Zenith's are. One that's over 32 times is always missed. It's taken for a gap, so a button may take
  hundreds of bits.
- The repeats of XMP buttons that were held for different times. Forty exact ones with 1 to 20 repeats take
  about 1,300 bytes, and 300 if they're all held alike.
- A closing frame after the repeats, as in Nokia's NRC17. Each length of press gets a description of its
  own, so forty exact buttons with 1 to 20 repeats take about 4,100 bytes in place of 256.

### Odd buttons
A few buttons may come from a code table or another receiver, or be garbled or slow. The packer plans
them and the rest as if they were two devices, and keeps that if it takes fewer bits. Each button then
needs a bit or two to say where it's stored. It tries that with:
- the buttons that are off the interval that most were sampled at, which means that a duration isn't a
  multiple of it. It tries the three intervals that the most buttons have.
- the buttons that have a longer interval than most have, as exact timings may.
- under half of the buttons, if they fit no description or only a small one, or if their short ons
  are clearly longer or shorter than the others'.

It takes the best of those, and does the same within each part, until none saves a bit. Each try is
another search, so a device with odd buttons or several protocols takes a few times as long to pack.

A search lets a button have a few glitches, so one description can take the buttons of a similar one, as
when an RC6 remote was captured with its toggle bit both ways. If it finds several descriptions or several
glitches, it's run again allowing none, and the smaller result is kept.

The search stops there, and is otherwise greedy, so a pack may not be the smallest possible. It compares
layouts on 64 buttons at a time, and never joins two descriptions. A button that's on the others'
interval, and differs by little more than their jitter, may stay with them though leaving would pay.

So odd buttons sometimes cost more than they would as a device of their own, though playback is exact
either way. Of 8,000 generated remotes with up to three odd buttons, 9 packed worse than as two devices,
by up to about 10%. With eight sampled buttons and three captures that began late, 20 of 600 did, and
the worst took 572 bytes in place of 325. Most were noisy RC-MM remotes.

### What cleaning can get wrong
Captures can't always settle which timing a duration has. There's no warning unless two buttons become
the same, so for a remote that's near these limits, keep the tolerance well under the distance between
its timings.

**Close symbols.** Two of a protocol's symbols are kept apart if their captured values differ by over half
of its shortest pulse, and there's an empty stretch between them of over a third of that pulse. Closer
ones may become one value, or a duration may go to the wrong one, which changes the button's code:
- A receiver's steps can be a third of the shortest pulse, so symbols whose jitter comes that near are
  only told apart if both are common. That fails now and then with a noisy RC-MM remote, and often with
  an XMP one that has over 30 ticks of jitter.
- A rare symbol that's captured within half of the shortest pulse of another can be taken for it. Of 500
  generated XMP remotes with 20 ticks of jitter, that happened in 26 with three buttons, 2 with ten and
  none with forty. With 30 ticks, it was 126, 113 and 39.
- A frame's first on or off counts as an opening if it's longer than every symbol, and openings within a
  quarter of each other may be one timing.
- An off counts as a gap if it's over 32 times a short one, or over 8 times and no more than about an
  eighth of the offs are as long. A symbol that's so long is cleaned as gaps are.

**Similar protocols.** Each protocol of a remote is cleaned as if it were alone, if its symbols or its
opening differ from the other's by more than their jitter. The fewer its buttons, the more they have to
differ: a lone button's opening by about three times the largest jitter. Two protocols may share timings if:
- their first frames have as many pulses, their first ons and first offs are within a quarter of each
  other, and their short pulses are within an eighth, as NEC's and Pioneer's are.
- each common symbol of one is within their jitter of a symbol of the other, or within a twelfth of the
  shortest pulse. Their openings have to be as close too, unless one has none, as in RC5 or a late capture.
- their symbols are that close, and one has a single button, whose frame has as many pulses as the other's.
  Its opening may be a glitch, so it takes the other's symbols, and keeps that opening.

With 100 ticks of jitter, 3 of 6,000 generated remotes with Sony and RC6 had a button in the wrong
timings, and none of 6,000 with JVC and either NEC or Samsung did.

**Gaps.** These change the time between frames, and not their bits:
- Near gaps, within about a fifth of each other, may become one though the period was steady, so that
  it no longer is. On an Apple-style remote, 43,150 may become 40,850.
- On a remote with few buttons, a fixed gap may be moved to make up a steady period that the remote
  doesn't have, even in exact captures. On an Aiwa-style one, 90,750 becomes 92,400.

### In a controller
FORMAT.md describes a pack. src/pack_reader.stet, src/player.stet and src/bit_stream.stet play one
where it lies, a duration at a time, and import the project's other modules only for their proofs. The
command reads the whole file first, in place of the controller's flash.

A controller finds names as `play` does. To need no buffer, a search that has no exact match goes through
the device's buttons once for each spelling of that name in the pack. That takes milliseconds for a few
spellings and 100,000 buttons, but 10 seconds for 16,000 spellings of one name and as many buttons.

The player has no limit on a button's length, and a forged pack of 40 bytes with a good checksum can
play 2^49 durations. It returns one duration at a time, so a controller can stop when it likes. One
that takes packs from strangers has to set a limit of its own.

## Finding your way in the code
The modules are in src/, and each begins by saying what it's for. `main` is the command, and `captures`
reads the text.
- **Packing** starts in `pack_writer`. `planner` decides which buttons share a description, from the
  suggestions of `proposal`, `outliers` and `odd_buttons`. `layout` reads a button's bits, `timing` fits
  the timings, `bit_rules` relates the bits, and `description` writes the result. `pack_check` plays
  the new pack back.
- **Cleaning** starts in `cleaning`, which holds the guesses of `intent` to the tolerance. For those,
  `kinship` sorts the buttons by protocol, and `pulse_timings` and `gap_timings` learn each protocol's
  timings, with `scales` and `clusters`. Packing and cleaning share `bursts`, which cuts a button into
  frames, and `levels`, which gathers its ons or offs.
- **Playing** starts in `pack_reader`, which finds a button. `player` plays it, with `bit_stream`, and
  `listing` prints it.

A module's tests are at its end, or in the .tests file of the same name. src/main.tests and
src/command_tests/ run the whole command on a simulated machine, src/protocols.tests and
src/fixtures.tests have the shared helpers, and the scripts in test/ try the built program. A change has
to pass `stet prove --thorough`, and then `stet test --thorough --scripts`. NOTES.md has the rules that
must always hold.

### The proof of playback
It ends at `pack` in src/pack_writer.stet. For each part of the format, a module says what its bits
are. The writer claims to add those, and the reader to return the same value if they come next. The
lemmas are in src/proofs/, and proofs/found/ has the searches that Stet saved.

| Part | Its bits or meaning | Written in | Read in |
|-|-|-|-|
| Numbers, arrays and tables | spelling | bit_writer | bit_stream |
| Runs of bits | bit_sources | bit_runs | player |
| Frames | shape, program | layout, unsent_symbols, description | player |
| Corrections | deviation | timing, corrections | player |
| A description and a record | recording | description | player |
| Names, devices and buttons | contents | name_writer, pack_writer | pack_reader |

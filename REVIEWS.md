# Reviews
Bugs 1 to 4 below have since been fixed, and the mistyped lines are refused, apart from `[amp]:`. The owner
accepts bugs 5 to 7, and README.md gives the limits that remain.

## 2027-01-07, at 31d9ad7
Three bugs: two in `clean`, and one in how small a pack is. No pack lost or changed a duration or a name.

### What I tried
- 19,800 generated devices of 27 protocols, scaled, jittered, cut and glitched, through `pack`, `unpack`,
  `explain` and `clean`. Nothing crashed, and all came back exactly.
- `clean` against the true timings, on exact and noisy remotes with one protocol or two.
- 4,000 searches for names in other capitals, against a plain model. All agreed.
- Odd names and lines, links, pipes, closed and full streams, the program piped into itself, a pack cut
  at each byte, and 2,000 forged packs with a good checksum.
- Large devices and long buttons. The slowest to pack took 23 s, with 8,000 buttons from 400 remotes
  and 12 sampling intervals in one device.

### Bugs
The captures for 1 and 2 come from this script. Save it as tmp/learn.py, and `export PYTHONPATH=test`.

    import random, sys, remotes
    rng, jitter = random.Random(int(sys.argv[1])), int(sys.argv[2])
    print("[remote]")
    for name, count in zip(sys.argv[3::2], sys.argv[4::2]):
        for key in range(int(count)):
            exact = getattr(remotes, name)(4, key, 0)[:-1]
            print(f"{name} {key}:", *(t + rng.randint(-jitter, jitter) for t in exact))

**1. `clean` gives an RC6 button the timings of the remote's Sony buttons, and so spoils it.**

    python3 tmp/learn.py 4 100 sony 10 rc6 10 | tmp/main clean - --ticks 400 | grep 'rc6 0:'

| `rc6 0` | Its first 12 durations |
|-|-|
| As the remote sent it | 2664 888 444 888 444 444 444 444 444 888 888 444 |
| As captured | 2642 988 466 948 430 365 404 424 370 956 966 353 |
| Right: as it's cleaned without the Sony lines | 2646 915 437 915 437 432 437 432 437 915 874 432 |
| What `clean` printed | 2382 988 588 948 588 584 588 584 588 956 1202 584 |
| The same, with `--ticks 150 --percent 10` | 2382 988 588 948 430 365 404 424 370 956 966 353 |

NOTES.md says that `clean` takes each protocol of a device apart, and README.md that a wide tolerance
doesn't merge timings. Here a button that was within 100 ticks everywhere is moved up to 314 from what
was sent. One long on (888) becomes 1202, and another, at position 20, becomes 588 like the shorts, so
the code is lost. There's no warning, and the exit code is 0. Each move is within the tolerance.

With README.md's tolerance, on 1,000 such remotes with random codes, an RC6 button took Sony's opening
in 49 at a jitter of ±70 ticks, 80 at ±80 and 163 at ±100. None did at ±60 or less.

**2. `clean` gives a remote's JVC buttons the opening of its NEC buttons.**

    python3 tmp/learn.py 1 60 nec 20 jvc 3 | tmp/main clean - --ticks 150 --percent 10 | grep jvc

`jvc 2` was sent as `8416 4208 526 526` and captured as `8450 4164 499 567`. It should come out near
`8420 4195 523 520`, as it does without the NEC lines. `clean` printed `9002 4488 560 556`, which is NEC's,
with no warning. README.md excuses timings that are as close as their jitter, but these openings aren't:
JVC's lie from 8408 to 8450, and NEC's from 8951 to 9060. The frames differ too, with 16 bits and 32.

On 200 such remotes with random codes, it happened in 1 at ±60 ticks, 148 at ±80 and 199 at ±100. Samsung
with JVC is much the same, and so, less often, are ten buttons of each.

**3. Clean buttons take hundreds of bits if a symbol's off is over about 12 times the shortest.**
These are 40 exact buttons in the style of a Zenith remote, which differ in 6 bits:

    print("[tv]")
    for key in range(40):
        bits = ["520 410 520 4100 520 5100" if key >> i & 1 else "520 5100 520 410 520 4100" for i in range(6)]
        frame = " ".join(["520 410 520 4100", *bits, "520"])
        print(f"k{key}: {frame} 90000 {frame}")

By rule 4 each should take a few bits. With offs of 520, 4160 and 5200 in their place, each takes 6, and
the pack is 249 bytes. As given, it's 2,448 bytes, and `explain` shows 14 descriptions. The largest has
"276 bits a button, with 0 for its code". README.md doesn't list this among the structure that's missed.
Playback is exact.

### For the owner to decide
I saw each of these. They follow the rules as written, but could hurt.
- **A comment after a line's content is taken as part of a name, if it ends with a colon and numbers or
  nothing.** `[amp] ; rack: 2` is a button called `[amp] ; rack`, so the amp's buttons go to the device
  above. `mute: 4 5 6 ; tries: 2` is a button called `mute: 4 5 6 ; tries`, which plays `2`. `pack` exits
  with 0, though it refuses `mute: 4 5 6 ; tries`. Should such names be refused?
- **A name that matches several takes the first, with no warning.** With `POWER` and `Power`, `power` plays
  `POWER`. With `[TV]` and `[Tv]`, `tv mute` fails if only `Tv` has it. This is NOTES.md's open question.
- **Near gaps become one, even if that makes a steady period unsteady.** In 10 of 500 RC5 remotes sampled
  every 50 ticks, a gap moved by about 900, as from 90,650 to 89,750. With `--percent 50`, an 80,000-tick
  period took its neighbor's 96,000. NOTES.md allows this within a fifth, but README.md says only that a
  wide tolerance doesn't merge timings.
- **Close symbols can be cleaned to the wrong one**, as README.md warns. XMP's are 136 ticks apart. With
  README.md's own tolerance and the tests' receiver, 235 of 300 XMP remotes had a duration moved over 110
  ticks further from its true value. The only warning is when two buttons become the same.
- **Captures that are cut short replace a whole pack**, as README.md warns. The first 700 bytes of
  examples/remotes.txt replaced 15 buttons with 3, the last of them cut off, with exit code 0.

## 2027-01-07, at 094ea89
The same code, looked at where the review above didn't. Four more bugs: two in `clean`, and two in how small
a pack is. Those above are still open. All the captures were generated, from protocols as I remember them.

### What I tried
- About 70 protocols, with air conditioners, fans, and remotes that end a press with a frame of its own.
  I compared the sizes of exact remotes as presses got longer, and cleaned remotes of 1 to 40 buttons against
  their true timings, with coarse ticks, and with ons stretched by up to 200 ticks.
- 10,000 exact remotes with up to three odd buttons of 13 kinds, against the same as two devices. Two were
  over a tenth larger, and neither by more than README.md's worst.
- Killing `pack` 200 times, half of them as it began to save; four packs to one file at once, while it was
  being listed; and a limit on the file's size. The pack was always the old one or a new one.
- Names that look like options, odd forms of each option, and captures with byte order marks, NULs or wrapped lines.
- 100,000 devices, 65,536 buttons in one, macros, 500 repeats, and 3,000 glitched codes of an air conditioner,
  which were the slowest, at 9 s to pack and 12 s to clean.

### Bugs
Save this as tmp/make.py. Its arguments are a protocol, the number of buttons, the fewest and the most
repeats, and the jitter.

    import itertools, random, sys
    def bits(value, count): return [value >> i & 1 for i in range(count)]
    def spaced(on, offs): return [t for off in offs for t in (on, off)]

    def xmp(key, repeats):
        def half(digits, gap):
            digits[1] = -sum(digits) % 16
            return spaced(210, [760 + 136 * digit for digit in digits] + [gap])
        def frame(held):
            address = half([0, 0, 0, 15, 4, 4, 1, 10], 13800)
            return address + half([0, 0, held, 0, key >> 4, key & 15, 0, 0], 80400)
        return frame(0) + frame(8) * repeats

    def nokia(key, repeats):
        def frame(word):
            halves = "10000010" + "".join("10" if bit else "01" for bit in bits(word, 16))
            pulses = [500 * len(list(run)) for _, run in itertools.groupby(halves.rstrip("0"))]
            return pulses + [100000 - sum(pulses)]
        return frame(0xFFFE) + frame(0x4500 + key) * (1 + repeats) + frame(0xFFFE)

    def aiwa(key, repeats):
        code = bits(110, 13) + bits(~110, 13) + bits(key, 8) + bits(~key, 8)
        frame = [8800, 4400] + spaced(550, [550 + 1100 * bit for bit in code] + [23100])
        return frame + [8800, 4400, 550, 90750] * repeats

    protocol, count, fewest, most, jitter = sys.argv[1], *map(int, sys.argv[2:])
    rng = random.Random(1)
    print("[remote]")
    for key in range(count):
        exact = globals()[protocol](key, fewest + key % (most - fewest + 1))
        print(f"k{key}:", *(t + rng.randint(-jitter, jitter) for t in exact))

**4. `clean` merges two of XMP's symbols that are well apart, and so changes the buttons' codes.**

    python3 tmp/make.py xmp 10 1 1 20 | tmp/main clean - --ticks 150 --percent 10

| `k0` | Its 4th duration | Its 8th |
|-|-|-|
| As the remote sent it | 2664, the digit 14 | 2800, the digit 15 |
| As captured | 2660 | 2810 |
| What `clean` printed | 2780 | 2780 |

Each should stay within 20 ticks of what was sent. Instead that 14 becomes a 15 in nine of the ten buttons, with no
warning and exit code 0. The review above saw XMP go wrong with more jitter, and took README.md's warning to
cover it. It doesn't cover this. The symbols aren't as close as their jitter, since no capture lies between
2684 and 2780. Every button sends both. And they differ by 136, which is over half of the shortest pulse, 210.

Of 200 remotes with random codes and ±20 ticks of jitter, a duration was moved over halfway to another symbol
in 127 with 10 buttons, and in 194 with 40. None was at ±15 or less, nor in RC-MM remotes at up to ±40.

**5. Exact XMP buttons take up to hundreds of bits if they were held for different times.**

    python3 tmp/make.py xmp 40 1 20 0 | tmp/main pack - -o tmp/xmp.irp

By rule 4, each should take its 10 bits of code and about 6 for its length, which makes about 330 bytes.
With every button held alike, the pack is 302 bytes for 1 repeat and 304 for 20. With 1 to 20 repeats it's
1,291 bytes, and `explain` shows two descriptions, one with "396 bits a button, with 13 for its code".
With 1 to 5 it's 487. README.md says that up to 16 lengths are found, and lists no such miss. Playback is exact.

**6. A remote that ends each press with a closing frame gets a description for each length of press.**

    python3 tmp/make.py nokia 40 1 20 0 | tmp/main pack - -o tmp/nokia.irp

These exact buttons, in the style of Nokia's NRC17, differ in 6 bits and their length, so by rule 4 they
should take under 300 bytes. With 1 repeat each they take 256. With 1 to 20 they take 4,074, which is about
800 bits a button, in 19 descriptions. With 1 to 5 they take 584. Remotes in the style of Ortek's and Zaptor's
do the same. README.md gives this effect only for short gaps. FORMAT.md has no frame that follows the repeats,
so the owner may prefer to have it listed among the structure that's missed. Playback is exact.

**7. `clean` moves a fixed gap to make up a steady period that the remote doesn't have, even in exact captures.**

    python3 tmp/make.py aiwa 2 0 1 0 | tmp/main clean - --ticks 150 --percent 10

There's no jitter, so nothing should move. But the last gap of `k1` goes from 90750 to 92400, so that its
3-pulse repeat takes as long as the full frame. The only other gap is 23100, so these aren't near gaps, and each
follows its own kind of frame. With ±30 ticks of jitter and up to two repeats, a gap was moved over 400 ticks from
its true value in 224 of 1,000 such remotes with 3 buttons, 82 with 8, and none with 30. It's about 2% of the
gap, so it's unlikely to stop a button from working.

### For the owner to decide
- **A steady period is made unsteady more often than the review above found.** On Apple-style remotes, which
  are NEC with a parity bit, a gap moved over 800 ticks, as from 43,150 to 40,850, in 135 of 1,000 with 30
  buttons, sampled every 50 ticks. NOTES.md allows it, since the gaps are within a fifth.
- **Bug 2 also happens at ±40 ticks, which README.md calls tested,** if the JVC has one button: in 2 of 150
  remotes with two NEC buttons, and 1 of 150 with twenty Samsung ones.
- **A line break that's lost joins two buttons, with no warning.** `a: 1 2 b: 3 4` is one button, called
  `a: 1 2 b`. That's what `cat` makes of two files if the first has no final line feed and the second begins
  with a button. `[amp]:` is a button too, so the amp's buttons go to the device above. Both belong with the
  question above about which names to refuse.

# Reviews

## 2027-01-07, at 31d9ad7
Three bugs: two in `clean`, and one in how small a pack is. No pack lost or changed a duration or a name.

### What I tried
- 19,800 generated devices of 27 protocols, scaled, jittered, cut and glitched, through `pack`, `unpack`,
  `explain` and `clean`. Nothing crashed, and all came back exactly.
- `clean` against the true timings, on exact and noisy remotes with one protocol or two.
- 4,000 searches for names in other capitals, against a plain model. All agreed.
- Odd names and lines, links, pipes, closed and full streams, the program piped into itself, a pack cut
  at each byte, and 2,000 forged packs with a good checksum.
- Large devices and long buttons. The slowest to pack took 23 s, with 8,000 buttons from 400 remotes
  and 12 sampling intervals in one device.

### Bugs
The captures for 1 and 2 come from this script. Save it as tmp/learn.py, and `export PYTHONPATH=test`.

    import random, sys, remotes
    rng, jitter = random.Random(int(sys.argv[1])), int(sys.argv[2])
    print("[remote]")
    for name, count in zip(sys.argv[3::2], sys.argv[4::2]):
        for key in range(int(count)):
            exact = getattr(remotes, name)(4, key, 0)[:-1]
            print(f"{name} {key}:", *(t + rng.randint(-jitter, jitter) for t in exact))

**1. `clean` gives an RC6 button the timings of the remote's Sony buttons, and so spoils it.**

    python3 tmp/learn.py 4 100 sony 10 rc6 10 | tmp/main clean - --ticks 400 | grep 'rc6 0:'

| `rc6 0` | Its first 12 durations |
|-|-|
| As the remote sent it | 2664 888 444 888 444 444 444 444 444 888 888 444 |
| As captured | 2642 988 466 948 430 365 404 424 370 956 966 353 |
| Right: as it's cleaned without the Sony lines | 2646 915 437 915 437 432 437 432 437 915 874 432 |
| What `clean` printed | 2382 988 588 948 588 584 588 584 588 956 1202 584 |
| The same, with `--ticks 150 --percent 10` | 2382 988 588 948 430 365 404 424 370 956 966 353 |

NOTES.md says that `clean` takes each protocol of a device apart, and README.md that a wide tolerance
doesn't merge timings. Here a button that was within 100 ticks everywhere is moved up to 314 from what
was sent. One long on (888) becomes 1202, and another, at position 20, becomes 588 like the shorts, so
the code is lost. There's no warning, and the exit code is 0. Each move is within the tolerance.

With README.md's tolerance, on 1,000 such remotes with random codes, an RC6 button took Sony's opening
in 49 at a jitter of ±70 ticks, 80 at ±80 and 163 at ±100. None did at ±60 or less.

**2. `clean` gives a remote's JVC buttons the opening of its NEC buttons.**

    python3 tmp/learn.py 1 60 nec 20 jvc 3 | tmp/main clean - --ticks 150 --percent 10 | grep jvc

`jvc 2` was sent as `8416 4208 526 526` and captured as `8450 4164 499 567`. It should come out near
`8420 4195 523 520`, as it does without the NEC lines. `clean` printed `9002 4488 560 556`, which is NEC's,
with no warning. README.md excuses timings that are as close as their jitter, but these openings aren't:
JVC's lie from 8408 to 8450, and NEC's from 8951 to 9060. The frames differ too, with 16 bits and 32.

On 200 such remotes with random codes, it happened in 1 at ±60 ticks, 148 at ±80 and 199 at ±100. Samsung
with JVC is much the same, and so, less often, are ten buttons of each.

**3. Clean buttons take hundreds of bits if a symbol's off is over about 12 times the shortest.**
These are 40 exact buttons in the style of a Zenith remote, which differ in 6 bits:

    print("[tv]")
    for key in range(40):
        bits = ["520 410 520 4100 520 5100" if key >> i & 1 else "520 5100 520 410 520 4100" for i in range(6)]
        frame = " ".join(["520 410 520 4100", *bits, "520"])
        print(f"k{key}: {frame} 90000 {frame}")

By rule 4 each should take a few bits. With offs of 520, 4160 and 5200 in their place, each takes 6, and
the pack is 249 bytes. As given, it's 2,448 bytes, and `explain` shows 14 descriptions. The largest has
"276 bits a button, with 0 for its code". README.md doesn't list this among the structure that's missed.
Playback is exact.

### For the owner to decide
I saw each of these. They follow the rules as written, but could hurt.
- **A comment after a line's content is taken as part of a name, if it ends with a colon and numbers or
  nothing.** `[amp] ; rack: 2` is a button called `[amp] ; rack`, so the amp's buttons go to the device
  above. `mute: 4 5 6 ; tries: 2` is a button called `mute: 4 5 6 ; tries`, which plays `2`. `pack` exits
  with 0, though it refuses `mute: 4 5 6 ; tries`. Should such names be refused?
- **A name that matches several takes the first, with no warning.** With `POWER` and `Power`, `power` plays
  `POWER`. With `[TV]` and `[Tv]`, `tv mute` fails if only `Tv` has it. This is NOTES.md's open question.
- **Near gaps become one, even if that makes a steady period unsteady.** In 10 of 500 RC5 remotes sampled
  every 50 ticks, a gap moved by about 900, as from 90,650 to 89,750. With `--percent 50`, an 80,000-tick
  period took its neighbor's 96,000. NOTES.md allows this within a fifth, but README.md says only that a
  wide tolerance doesn't merge timings.
- **Close symbols can be cleaned to the wrong one**, as README.md warns. XMP's are 136 ticks apart. With
  README.md's own tolerance and the tests' receiver, 235 of 300 XMP remotes had a duration moved over 110
  ticks further from its true value. The only warning is when two buttons become the same.
- **Captures that are cut short replace a whole pack**, as README.md warns. The first 700 bytes of
  examples/remotes.txt replaced 15 buttons with 3, the last of them cut off, with exit code 0.

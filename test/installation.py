#!/usr/bin/env python3
"""Packs 500 remotes with the built program, $PROGRAM, and checks the round trip and the size."""
import plain_decoder
from remotes import checked_pack, exact, installation, nec, received, run, sampled, text_of

for capture, most_bytes in [(exact, 60_000), (sampled, 480_000), (received, 1_850_000)]:
    text = installation(capture)
    name = f"{capture.__name__}.irp"
    _, pack_time = run("pack", "-", "-o", name, stdin=text)
    unpacked, unpack_time = run("unpack", name)
    assert unpacked == text, "the captures didn't come back"

    button, durations = text.decode().splitlines()[-1].split(": ")
    played, play_time = run("play", name, "device 499", button)
    assert played.decode() == durations + "\n", "the last button didn't play back"

    with open(name, "rb") as file:
        pack = file.read()
    assert plain_decoder.unpack(pack, 100) == text[:text.index(b"[device 100]")], "see FORMAT.md"

    size = len(pack)
    print(f"{capture.__name__}: {len(text):,} bytes of text in {size:,}; pack {pack_time:.2f} s, "
          f"unpack {unpack_time:.2f} s, play {play_time:.3f} s")
    assert size <= most_bytes, f"{size:,} bytes is more than {most_bytes:,}"

# In one large device, a few buttons from a code table may cost the others only their choice.
learned = [(f"key {i}", sampled(nec(4, i % 128, 0))) for i in range(10_000)]
table = [(f"exact {i}", exact(nec(4, i, 0))) for i in range(3)]
mixed = table[:1] + learned[:5_000] + table[1:2] + learned[5_000:] + table[2:]
together = len(checked_pack(text_of({"tv": mixed})))
apart = len(checked_pack(text_of({"tv": learned, "table": table})))
print(f"{len(mixed):,} buttons of one device in {together:,} bytes, and of two in {apart:,}")
assert together <= apart + len(mixed) // 8, "the odd buttons spoiled the others"

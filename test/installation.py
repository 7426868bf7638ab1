#!/usr/bin/env python3
"""Packs 500 remotes with the built program, $PROGRAM, and checks the round trip and the size."""
import os
import random
import subprocess
import time

import plain_decoder

DEVICES, BUTTONS = 500, 40
rng = random.Random(1)


def low_first(value, count):
    return [value >> i & 1 for i in range(count)]


def padded(frame, period):
    return frame + [period - sum(frame)]


def pulse_distance(opening, bits, on, zero, one):
    return opening + [ticks for bit in bits for ticks in (on, one if bit else zero)] + [on]


def nec(address, command, repeats):
    word = address | (255 - address) << 8 | command << 16 | (255 - command) << 24
    frame = pulse_distance([9000, 4500], low_first(word, 32), 560, 560, 1690)
    return padded(frame, 108000) + padded([9000, 2250, 560], 108000) * repeats


def sony(address, command, repeats):
    bits = low_first(command | address << 7, 15)
    frame = [2400] + [ticks for bit in bits for ticks in (600, 1200 if bit else 600)]
    return padded(frame, 45000) * (2 + repeats)


def panasonic(address, command, repeats):
    bits = low_first(0x802002 | address << 24 | command << 32 | (0x80 ^ address ^ command) << 40, 48)
    return (pulse_distance([3456, 1728], bits, 432, 432, 1296) + [74700]) * (1 + repeats)


def rc5(address, command, repeats):
    bits = [1, 1 - (command >> 6), 0] + (low_first(command, 6) + low_first(address, 5))[::-1]
    halves = "".join("01" if bit else "10" for bit in bits).strip("0")
    runs = halves.replace("01", "0 1").replace("10", "1 0").split()
    return padded([889 * len(run) for run in runs], 113778) * (1 + repeats)


def clean(signal):
    return signal[:-1]


def received(signal):
    """A receiver lengthens the ons, and moves each edge a little. Now and then it slips badly."""
    errors = [round(rng.gauss(0, 15)) + 40 * (i % 2) for i in range(len(signal))]
    durations = [ticks + errors[i + 1] - errors[i] for i, ticks in enumerate(signal[:-1])]
    if rng.random() < 0.02:
        durations[rng.randrange(len(durations))] += 700
    return durations


def sampled(signal):
    """A capture by a microcontroller that looks every 50 microseconds."""
    return [50 * round(ticks / 50) for ticks in received(signal)]


def captures(capture):
    lines = []
    for device in range(DEVICES):
        protocol, address = rng.choice([nec, sony, panasonic, rc5]), rng.randrange(256)
        lines.append(f"[device {device}]")
        commands = rng.sample(range(128), BUTTONS)
        for name, command in zip(sorted(rng.sample(range(60), BUTTONS)), commands):
            durations = capture(protocol(address, command, rng.randrange(3)))
            lines.append(f"key {name}: {' '.join(map(str, durations))}")
    return "".join(line + "\n" for line in lines).encode()


def run(*arguments, stdin=None):
    start = time.monotonic()
    command = [os.environ["PROGRAM"], *arguments]
    output = subprocess.run(command, input=stdin, stdout=subprocess.PIPE, check=True).stdout
    return output, time.monotonic() - start


for capture, most_bytes in [(clean, 60_000), (sampled, 480_000), (received, 1_850_000)]:
    text = captures(capture)
    name = f"{capture.__name__}.irp"
    _, pack_time = run("pack", "-", "-o", name, stdin=text)
    unpacked, unpack_time = run("unpack", name)
    assert unpacked == text, "the captures didn't come back"

    button, durations = text.decode().splitlines()[-1].split(": ")
    played, play_time = run("play", name, f"device {DEVICES - 1}", button)
    assert played.decode() == durations + "\n", "the last button didn't play back"

    with open(name, "rb") as file:
        pack = file.read()
    assert plain_decoder.unpack(pack, 100) == text[:text.index(b"[device 100]")], "see FORMAT.md"

    size = len(pack)
    print(f"{capture.__name__}: {len(text):,} bytes of text in {size:,}; pack {pack_time:.2f} s, "
          f"unpack {unpack_time:.2f} s, play {play_time:.3f} s")
    assert size <= most_bytes, f"{size:,} bytes is more than {most_bytes:,}"


def pack_size(devices):
    text = "".join(
        f"[{device}]\n" + "".join(f"{name}: {' '.join(map(str, signal))}\n" for name, signal in buttons)
        for device, buttons in devices.items()
    ).encode()
    run("pack", "-", "-o", "large.irp", stdin=text)
    assert run("unpack", "large.irp")[0] == text, "the captures didn't come back"
    return os.path.getsize("large.irp")


# In one large device, a few buttons from a code table may cost the others only their choice.
learned = [(f"key {i}", sampled(nec(4, i % 128, 0))) for i in range(10_000)]
exact = [(f"exact {i}", clean(nec(4, i, 0))) for i in range(3)]
mixed = exact[:1] + learned[:5_000] + exact[1:2] + learned[5_000:] + exact[2:]
together, apart = pack_size({"tv": mixed}), pack_size({"tv": learned, "table": exact})
print(f"{len(mixed):,} buttons of one device in {together:,} bytes, and of two in {apart:,}")
assert together <= apart + len(mixed) // 8, "the odd buttons spoiled the others"

"""Makes captures for the scripts, and runs the built program, $PROGRAM."""
import os
import random
import subprocess
import time
from pathlib import Path

import plain_decoder

rng = random.Random(1)


def low_first(value, count):
    return [value >> i & 1 for i in range(count)]


def padded(frame, period):
    return frame + [period - sum(frame)]


def pulse_distance(opening, bits, on, zero, one):
    return opening + [ticks for bit in bits for ticks in (on, one if bit else zero)] + [on]


def joined(halves, ticks):
    """Joins the halves of biphase bits, where 1 is on, and drops the offs at either end."""
    runs = halves.strip("0").replace("01", "0 1").replace("10", "1 0").split()
    return [ticks * len(run) for run in runs]


def nec(address, command, repeats):
    word = address | (255 - address) << 8 | command << 16 | (255 - command) << 24
    frame = pulse_distance([9000, 4500], low_first(word, 32), 560, 560, 1690)
    return padded(frame, 108000) + padded([9000, 2250, 560], 108000) * repeats


def sony(address, command, repeats):
    bits = low_first(command | address << 7, 15)
    frame = [2400] + [ticks for bit in bits for ticks in (600, 1200 if bit else 600)]
    return padded(frame, 45000) * (2 + repeats)


def panasonic(address, command, repeats):
    bits = low_first(0x802002 | address << 24 | command << 32 | (0x80 ^ address ^ command) << 40, 48)
    return (pulse_distance([3456, 1728], bits, 432, 432, 1296) + [74700]) * (1 + repeats)


def rc5(address, command, repeats):
    bits = [1, 1 - (command >> 6), 0] + (low_first(command, 6) + low_first(address, 5))[::-1]
    halves = "".join("01" if bit else "10" for bit in bits)
    return padded(joined(halves, 889), 113778) * (1 + repeats)


def rc6(address, command, repeats):
    bits = low_first(address << 8 | command, 16)[::-1]
    halves = "11111100" "10010101" "0011" + "".join("10" if bit else "01" for bit in bits)
    return padded(joined(halves, 444), 106667) * (1 + repeats)


def samsung(address, command, repeats):
    bits = low_first(address | address << 8 | command << 16 | (255 - command) << 24, 32)
    return padded(pulse_distance([4500, 4500], bits, 560, 560, 1690), 108000) * (1 + repeats)


def sharp(address, command, repeats):
    word = address & 31 | command << 5 | 1 << 13
    words = ([word, word ^ 0x7FE0] * (1 + repeats))[:2 + repeats]
    frames = [pulse_distance([], low_first(word, 15), 320, 680, 1680) + [40000] for word in words]
    return sum(frames, [])


def jvc(address, command, repeats):
    frame = pulse_distance([], low_first(address | command << 8, 16), 526, 526, 1578)
    return padded([8416, 4208] + frame, 59000) + padded(frame, 46000) * repeats


def rcmm(address, command, repeats):
    pairs = [(0x1B0000 | address << 8 | command) >> shift & 3 for shift in range(22, -1, -2)]
    frame = [417, 278] + [ticks for pair in pairs for ticks in (167, 277 + 167 * pair)] + [167]
    return padded(frame, 27778) * (1 + repeats)


def xmp(command, repeats):
    """Each off has one of 16 lengths, and the second of each half frame is a checksum."""
    def half(digits, gap):
        digits[1] = -sum(digits) % 16
        offs = [760 + 136 * digit for digit in digits] + [gap]
        return [ticks for off in offs for ticks in (210, off)]

    def frame(held):
        address = half([0, 0, 0, 15, 4, 4, 1, 10], 13800)
        return address + half([0, 0, held, 0, command >> 4, command & 15, 0, 0], 80400)

    return frame(0) + frame(8) * repeats


def both_levels(address, command, repeats):
    """No real protocol: each on has one of three lengths, and each off one of two."""
    ons = [(300, 900, 1500)[(command + address) // 3 ** i % 3] for i in range(6)]
    offs = [1200 if bit else 400 for bit in low_first(command, 6)]
    frame = [5000, 2500] + [ticks for pair in zip(ons, offs) for ticks in pair] + [300]
    return (frame + [30000]) * (1 + repeats)


PROTOCOLS = [nec, sony, panasonic, rc5, rc6, samsung, sharp, jvc, rcmm, both_levels]


def exact(signal):
    """A capture with no jitter, as from a code table. Like the others, it has no final gap."""
    return signal[:-1]


def received(signal):
    """A receiver lengthens the ons, and moves each edge a little. Now and then it slips badly."""
    errors = [round(rng.gauss(0, 15)) + 40 * (i % 2) for i in range(len(signal))]
    durations = [ticks + errors[i + 1] - errors[i] for i, ticks in enumerate(signal[:-1])]
    if rng.random() < 0.02:
        durations[rng.randrange(len(durations))] += 700
    return durations


def sampled(signal):
    """A capture by a microcontroller that looks every 50 microseconds."""
    return [50 * round(ticks / 50) for ticks in received(signal)]


def stepped(signal):
    """A capture by a receiver that counts in steps of 30.45 ticks, and rounds to whole ticks."""
    return [round(30.45 * round(ticks / 30.45)) for ticks in received(signal)]


def text_of(devices):
    """Returns the captures of a dict from each device's name to its (name, durations) pairs."""
    lines = []
    for device, buttons in devices.items():
        lines.append(f"[{device}]")
        lines += [f"{name}:" + "".join(f" {ticks}" for ticks in signal) for name, signal in buttons]
    return "".join(line + "\n" for line in lines).encode()


def installation(capture):
    """Returns the captures of README.md's 500 remotes, with 40 buttons each."""
    devices = {}
    for device in range(500):
        protocol, address = rng.choice([nec, sony, panasonic, rc5]), rng.randrange(256)
        commands = rng.sample(range(128), 40)
        devices[f"device {device}"] = [
            (f"key {name}", capture(protocol(address, command, rng.randrange(3))))
            for name, command in zip(sorted(rng.sample(range(60), 40)), commands)
        ]
    return text_of(devices)


def run(*arguments, stdin=None):
    start = time.monotonic()
    command = [os.environ["PROGRAM"], *arguments]
    output = subprocess.run(command, input=stdin, stdout=subprocess.PIPE, check=True).stdout
    return output, time.monotonic() - start


def pack(text):
    """Packs the captures into the file `pack`, and returns its bytes."""
    run("pack", "-", "-o", "pack", stdin=text)
    return Path("pack").read_bytes()


def checked_pack(text):
    """Packs the captures, and checks that the program and the plain decoder both read them back."""
    packed = pack(text)
    assert plain_decoder.unpack(packed) == text, "see FORMAT.md"
    assert run("unpack", "pack")[0] == text, "the captures didn't come back"
    return packed

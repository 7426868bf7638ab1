#!/usr/bin/env python3
"""Finds names in other capitals, in a pack with 100,000 devices and as many buttons on two."""
from remotes import run, text_of

COUNT = 100_000
devices = {f"Device {i}": [] for i in range(COUNT)}
devices["Upper"] = [(f"KEY {i}", [i]) for i in range(COUNT)]

# Its names are in another order than the pack's list of them, and half have other capitals.
devices["Mixed"] = [(f"{'Key' if i % 2 else 'KEY'} {i}", [i + 1]) for i in reversed(range(COUNT))]
run("pack", "-", "-o", "pack", stdin=text_of(devices))

for device, added in [("upper", 0), ("mixed", 1)]:
    for i in [0, 1, COUNT - 2, COUNT - 1]:
        played, seconds = run("play", "pack", device, f"key {i}")
        assert played == b"%d\n" % (i + added), f"{device} played {played} for key {i}"

        # It takes milliseconds, where going through the names for each button would take a minute.
        assert seconds < 10, f"{seconds:.1f} s to find key {i} of {device}"

assert run("list", "pack", "MIXED")[0].decode().splitlines() == [name for name, _ in devices["Mixed"]]

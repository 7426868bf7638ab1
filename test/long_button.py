#!/usr/bin/env python3
"""Packs a button whose one frame lasts for more than 2^56 ticks, which the player once refused."""
from remotes import run

durations = b" 4294967295" * (2 ** 24 + 3)
run("pack", "-", "-o", "pack", stdin=b"[d]\nb:" + durations + b"\n")
assert run("play", "pack", "d", "b")[0] == durations[1:] + b"\n", "the button didn't play back"

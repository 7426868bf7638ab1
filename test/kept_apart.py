#!/usr/bin/env python3
"""Checks that the built program, $PROGRAM, cleans close symbols and like protocols without mixing them."""
import random

from remotes import jvc, nec, rc6, run, sony, text_of, xmp


def cleaned(signals, tolerance):
    text = text_of({"remote": [(f"key {i}", signal) for i, signal in enumerate(signals)]})
    lines = run("clean", "-", *tolerance.split(), stdin=text)[0].splitlines()[1:]
    return [[int(word) for word in line.partition(b":")[2].split()] for line in lines]


def check(protocols, seed, jitter, tolerance):
    """`protocols` has a list of exact buttons for each protocol of one remote."""
    rng = random.Random(seed)
    learned = [[[ticks + rng.randint(-jitter, jitter) for ticks in signal] for signal in buttons]
               for buttons in protocols]
    together = cleaned(sum(learned, []), tolerance)
    assert together != sum(learned, []), "nothing was cleaned"
    assert together == sum((cleaned(buttons, tolerance) for buttons in learned), []), "they mixed"
    for sent, now in zip(sum(protocols, []), together, strict=True):
        for meant, ticks in zip(sent, now, strict=True):
            assert meant > 10_000 or abs(ticks - meant) <= jitter, f"{meant} became {ticks}"


def keys(protocol, count):
    return [protocol(4, key, 0)[:-1] for key in range(count)]


check([[xmp(key, 1) for key in range(10)]], 1, 20, "--ticks 150 --percent 10")
check([keys(sony, 10), keys(rc6, 10)], 4, 100, "--ticks 400")
check([keys(nec, 20), keys(jvc, 3)], 1, 60, "--ticks 150 --percent 10")

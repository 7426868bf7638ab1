#!/usr/bin/env python3
"""Checks that packs follow FORMAT.md, for every protocol and every kind of odd button."""
from pathlib import Path

import plain_decoder
from remotes import PROTOCOLS, checked_pack, exact, received, rng, sampled, text_of

PROJECT = Path(__file__).resolve().parent.parent


def with_final_gap(signal):
    return signal


def garbled(signal):
    return [rng.randrange(100, 20000) for _ in signal]


def slow(signal):
    return sampled([ticks + ticks // 10 for ticks in signal])


def cut_short(signal):
    return signal[:rng.randrange(len(signal))]


def glitched(signal):
    at = rng.randrange(len(signal))
    return signal[:at] + [rng.choice([0, 2 ** 32 - 1])] + signal[at + 1:]


def foreign(_):
    return exact(rng.choice(PROTOCOLS)(7, rng.randrange(128), 1))


def remote(protocol, capture, oddities):
    """Sixteen usual buttons, held for different times, with a button for each oddity among them."""
    address = rng.randrange(256)
    ways = [capture] * 16 + oddities
    rng.shuffle(ways)
    return [
        (f"key {command}", way(protocol(address, command, rng.randrange(4))))
        for way, command in zip(ways, rng.sample(range(128), len(ways)))
    ]


ODDITIES = [exact, received, garbled, slow, cut_short, glitched, foreign]
for protocol in PROTOCOLS:
    checked_pack(text_of({
        f"{capture.__name__} {i}": remote(protocol, capture, oddities)
        for capture in [exact, with_final_gap, received, sampled]
        for i, oddities in enumerate([[], ODDITIES] + [[oddity] * 2 for oddity in ODDITIES])
    }))

checked_pack(text_of({"no buttons": [], "télé": [("empty", []), ("ends", [0, 2 ** 32 - 1])]}))
for sample in sorted(PROJECT.glob("src/samples/*.txt")):
    checked_pack(sample.read_bytes())

assert not plain_decoder.unmet_choices(), plain_decoder.unmet_choices()

#!/usr/bin/env python3
"""Cleans 500 learned remotes with the built program, $PROGRAM, and checks each move and the size."""
from remotes import exact, installation, pack, received, run, sampled, stepped


def check_moves(captured, cleaned):
    for before, after in zip(captured.splitlines(), cleaned.splitlines(), strict=True):
        (name, _, was), (new_name, _, now) = before.partition(b":"), after.partition(b":")
        assert name == new_name, f"{name} became {new_name}"
        for old, new in zip(map(int, was.split()), map(int, now.split()), strict=True):
            assert abs(new - old) <= 150 or 10 * abs(new - old) <= old, f"{old} moved to {new}"


exact_text = installation(exact)
exact_size = len(pack(exact_text))
unchanged, _ = run("clean", "-", "--ticks", "4294967295", "--percent", "100", stdin=exact_text)
assert unchanged == exact_text, "exact captures were changed"

for capture in [sampled, received, stepped]:
    text = installation(capture)
    cleaned, seconds = run("clean", "-", "--ticks", "150", "--percent", "10", stdin=text)
    check_moves(text, cleaned)
    size = len(pack(cleaned))
    print(f"{capture.__name__}: cleaned in {seconds:.2f} s, to {size:,} bytes; exact {exact_size:,}")
    assert 2 * size <= 3 * exact_size, "that's more than one and a half times the exact pack"

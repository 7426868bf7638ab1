#!/usr/bin/env python3
"""Checks that FORMAT.md still describes the packs of earlier versions, and that they use all of it."""
from pathlib import Path

import plain_decoder

FOLDER = Path(__file__).resolve().parent.parent / "src/samples/old_packs"

packs = sorted(FOLDER.glob("*.irp"))
assert packs
for pack in packs:
    assert plain_decoder.unpack(pack.read_bytes()) == (FOLDER / "captures.txt").read_bytes(), pack.name

assert not plain_decoder.unmet_choices(), plain_decoder.unmet_choices()

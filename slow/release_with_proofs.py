#!/usr/bin/env python3
"""Releases importers that ask for proofs of their own, which makes Stet prove the package's again.
It takes some minutes. Run it from the top of the package, after any change to a claim or a proof."""
import sys

sys.path.append("test")
from support import readme
from support.importing import EVERY_CALL, SHORTEST, release

CLAIM = """
fn doubled(number: u8) -> Int {
  claim result >= number

  2 * Int(number)
}
"""

for source in [SHORTEST, readme.block("example"), EVERY_CALL]:
    release(source + CLAIM)

release("must only panic explicitly\n" + SHORTEST)

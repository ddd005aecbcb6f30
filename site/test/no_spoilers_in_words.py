#!/usr/bin/env python3
"""Before midnight, a word tells whether that guest left that trace, and nothing more.

This is no_spoilers.py, with a player who has words at random.
"""
from no_spoilers import compare

seen, compared = compare(range(3, 501, 9), has_words=True)

# The test would be empty if no two moments looked alike.
assert len(seen) == 11 and all(compared[kind] > seen[kind] / 4 for kind in seen)

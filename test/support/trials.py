"""Runs a random test on many seeds, and checks that it tried each kind of case often enough."""
import sys
from collections import Counter


def run_trials(try_seed, seed_count, minimums):
    """`try_seed` takes a seed and a Counter, in which it counts the kinds of case that it tries.

    `minimums` has every kind, and how often it has to come up. An argument to the script replaces
    `seed_count`.
    """
    tally = Counter()
    for seed in range(int(sys.argv[1]) if len(sys.argv) > 1 else seed_count):
        try:
            try_seed(seed, tally)
        except Exception:
            print(f"with seed {seed}:", file=sys.stderr)
            raise
    print(dict(tally))
    rare = [f"{kind}: {tally[kind]} of {least}" for kind, least in minimums.items() if tally[kind] < least]
    assert not rare, "these kinds of case were tried too seldom:\n" + "\n".join(rare)
    unlisted = sorted(tally.keys() - minimums.keys())
    assert not unlisted, f"these kinds of case have no minimum: {unlisted}"


def at_least(count, kinds):
    return dict.fromkeys(kinds, count)

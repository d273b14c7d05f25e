#!/usr/bin/env python3
"""Checks that a step costs the built program, $PROGRAM, about the same however large its state is.

Each time is the CPU's, and is only compared with another from the same run of this script.
"""
import resource

import large


def time_per_step(setup, turns):
    """The setup leaves faults in v, and each rule then looks at v and loops for a few turns."""
    code = list(setup)
    for n in range(600):
        code += ["max w, v, 0", f"jump start{n}", f"start{n}: set i, 0"]
        code += [f"again{n}: add i, i, 1", f"blt i, {turns}, again{n}"]
    before = resource.getrusage(resource.RUSAGE_CHILDREN).ru_utime
    totals = large.run("growth", code + ["halt"], ["quiet: ->"], "--survivors", "--steps=250000")
    return (resource.getrusage(resource.RUSAGE_CHILDREN).ru_utime - before) / totals["Steps run"]


def table(is_large):
    """A fault reaches 12,000 pages of memory, or else one page as many times."""
    code = ["fill:"] + ["add v, v, 3"] * 12 + ["store at, v", f"add at, at, {32 * is_large}"]
    return code + ["add row, row, 1", "blt row, 12000, fill"]


def check(setup, turns):
    ratio = time_per_step(setup(True), turns) / time_per_step(setup(False), turns)
    assert ratio < 5, f"{setup.__name__}, {turns} turns: a step takes {ratio:.1f} times as long"


if __name__ == "__main__":
    check(table, 13)

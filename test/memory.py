#!/usr/bin/env python3
"""Checks the peak memory of the built program, $PROGRAM, on long tests."""
import command
import loads


def peak(name, load, steps, *options):
    """In megabytes. Each core has a machine of its own, so it's for at most four."""
    return command.run(name, load, f"--steps={steps}", *options, most_cores=4).megabytes


def check(name, most_megabytes, load, steps, *options):
    megabytes = peak(name, load, steps, *options)
    assert megabytes < most_megabytes, f"{name}: {megabytes:.0f} MB"


def many_registers():
    numbers = range(1, 10_001)
    code = [f"set r{n}, {n}\noutput r{n}" for n in numbers]
    check("registers", 100, loads.after_loop(20_000_000, code, numbers, 8), 50_000_000)


def deep_calls():
    numbers = range(1, 10_001)
    code = [f"call in{n}\nin{n}:" for n in range(20_000)] + [f"output {n}" for n in numbers]
    check("calls", 100, loads.after_loop(20_000_000, code, numbers, 1), 50_000_000)


def rewritten_registers():
    """Every register has a new value at each of 4,000 calls, and some mutants leave at each."""
    count = 4_000
    code = ["input turn"] + ["call next", "output sum"] * count + ["halt", "next: add turn, turn, 1"]
    code += [f"set r{n}, turn\nadd sum, sum, r{n}" for n in range(count)] + ["ble turn, -1, next", "ret"]
    sums = [count * turn * (turn + 1) // 2 for turn in range(1, count + 1)]
    load = code, [f"all: 0 -> {loads.words(sums)}"]
    check("rewritten", 60, load, 33_000_000, "--suggest=2")


def any_passes():
    """However much of each page a pass changes, more passes take no more memory."""
    for count, stride, end in [(12, 1, 160_000), (8, 8, 320_000), (12, 64, 400_000)]:
        steps = 15 * count * end // stride + 1_000
        few = peak("passes", loads.passes(count, stride, end, 1), steps)
        check("passes", few + 25, loads.passes(3 * count, stride, end, 1), steps)


if __name__ == "__main__":
    many_registers()
    deep_calls()
    rewritten_registers()
    check("passes", 200, loads.passes(80, 32, 320_000, 8), 5_000_000)
    any_passes()

#!/usr/bin/env python3
"""Checks the peak memory of the built program, $PROGRAM, on long tests."""
import os
import subprocess

import loads


def check(name, most_megabytes, load, steps):
    loads.save(name, *load)
    command = [os.environ["PROGRAM"], f"{name}.asm", f"{name}.cases", f"--steps={steps}"]
    four_cores = sorted(os.sched_getaffinity(0))[:4]  # Each core has a machine of its own.
    process = subprocess.Popen(
        command, stdout=subprocess.DEVNULL, preexec_fn=lambda: os.sched_setaffinity(0, four_cores)
    )
    _, status, usage = os.wait4(process.pid, 0)
    assert status == 0, f"{name}: status {status}"
    assert usage.ru_maxrss / 1024 < most_megabytes, f"{name}: {usage.ru_maxrss // 1024} MB"


def many_registers():
    numbers = range(1, 10_001)
    code = [f"set r{n}, {n}\noutput r{n}" for n in numbers]
    check("registers", 100, loads.after_loop(20_000_000, code, numbers, 8), 50_000_000)


def deep_calls():
    numbers = range(1, 10_001)
    code = [f"call in{n}\nin{n}:" for n in range(20_000)] + [f"output {n}" for n in numbers]
    check("calls", 100, loads.after_loop(20_000_000, code, numbers, 1), 50_000_000)


if __name__ == "__main__":
    check("passes", 200, loads.passes(80, 32, 320_000, 8), 5_000_000)
    many_registers()
    deep_calls()

#!/usr/bin/env python3
"""Times builds on the largest loads, and checks that they print the same reports.

    slow/timings.py FOLDER BUILD...

The loads are generated in FOLDER, unless they're there already.
"""
import os
import pathlib
import statistics
import subprocess
import sys
import time

sys.path.insert(0, str(pathlib.Path(__file__).parent.parent / "test"))
import loads


def generate():
    code, cases = loads.bank(40, 5_000)
    loads.save("bank", code, cases)
    loads.save("bank-by-product", code, [case for n in range(40) for case in cases[n::40]])
    loads.save("bank-own-registers", *loads.bank(40, 5_000, own_registers=True))
    loads.save("chain", *loads.chain(5_000, 100))


def measure(build, name):
    """Returns the report, and the median time and peak memory of some runs."""
    times, peaks = [], []
    while len(times) < 15 and sum(times) < 3:
        command = ["/usr/bin/time", "-f%M", build, f"{name}.asm", f"{name}.cases"]
        with open("report", "w") as report:
            start = time.perf_counter()
            run = subprocess.run(command, check=True, stdout=report, stderr=subprocess.PIPE)
            times.append(time.perf_counter() - start)
        peaks.append(int(run.stderr) / 1024)
    summary = f"{statistics.median(times):7.3f} s {statistics.median(peaks):4.0f} MB"
    return pathlib.Path("report").read_bytes(), summary


if __name__ == "__main__":
    builds = [os.path.abspath(build) for build in sys.argv[2:]]
    os.makedirs(sys.argv[1], exist_ok=True)
    os.chdir(sys.argv[1])
    if not os.path.exists("chain.cases"):
        generate()
    for name in ["bank", "bank-by-product", "bank-own-registers", "chain"]:
        reports, summaries = zip(*(measure(build, name) for build in builds))
        print(f"{name:20}", *summaries, sep="  ")
        assert len(set(reports)) == 1, "the reports differ"

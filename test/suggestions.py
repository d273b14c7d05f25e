#!/usr/bin/env python3
"""Runs --suggest in the built program, $PROGRAM, on the statement sample and on large loads."""
import os
import pathlib
import re
import resource
import subprocess

import large
import loads


def catchers(name):
    """Lists the line, the text and the test of each mutant in the Caught table."""
    rows = large.report_on(name).split("\n\n")[0].splitlines()[2:]
    return sorted((row[0], row[2], row[3]) for row in (re.split("  +", row.strip()) for row in rows))


def closing(output):
    """Returns the numbers in the closing lines."""
    words = re.findall(r"[\d,]+", output[output.rindex("# Variations tried") :])
    return [int(word.replace(",", "")) for word in words]


def cpu_seconds():
    usage = resource.getrusage(resource.RUSAGE_CHILDREN)
    return usage.ru_utime + usage.ru_stime


def shortened(cases, output):
    """Checks that each test has the first inputs of its variation, and counts those that lack some."""
    mine = dict(re.findall(r"^([^#\n]*):(.*)->", "\n".join(cases), re.MULTILINE))
    pattern = r"# From (.*?), with input (\d+) changed from \S+ to (\S+)\. .*?\nsuggested \d+:(.*?)->"
    count = 0
    for name, position, value, printed in re.findall(pattern, output, re.DOTALL):
        whole, inputs = mine[name].split(), printed.split()
        whole[int(position) - 1] = value
        assert len(inputs) >= int(position) and inputs == whole[: len(inputs)], (name, printed)
        count += len(inputs) < len(whole)
    return count


def statement():
    code = loads.STATEMENT.read_text().splitlines()
    cases = loads.STATEMENT.with_suffix(".cases").read_text().splitlines()
    loads.save("statement", code, cases)
    start = cpu_seconds()
    output = large.report_on("statement", "--suggest=100000")
    assert cpu_seconds() - start < 2
    assert output.endswith("35,060 of 35,060\n# Variations skipped: 935\n# Survivors caught: 112 of 166\n")
    assert "\nsuggested 4: 0 42000 0 4 0 -> -4\n" in output
    assert "\nsuggested 7: 2 9000000 0 0 -> 0 0 0 0 0 8170 9008170\n" in output
    assert shortened(cases, output) == 7

    core = min(os.sched_getaffinity(0))
    options = ["--suggest=100000", "--verify"]
    verified = large.report_on("statement", *options, preexec_fn=lambda: os.sched_setaffinity(0, [core]))
    assert verified == output + "# Verified by running each mutant alone.\n"

    # Once it's appended, the report has just the catches that it lists, and needs each of its tests.
    blocks = output.split("\n\n")[1:-1]
    assert len(blocks) == 45
    expected = catchers("statement")
    for block in blocks:
        name = block.splitlines()[-1].split(":")[0]
        expected += [(*row, name) for row in re.findall(r"^#   line (\d+): (.*)", block, re.MULTILINE)]
    loads.save("statement", code, cases + [output])
    assert catchers("statement") == sorted(expected)
    for block in blocks:
        loads.save("statement", code, cases + [output.replace(block, "")])
        assert len(catchers("statement")) < len(expected), block


def measure(name, *options):
    """Returns the closing numbers, and the peak memory in MB."""
    command = [os.environ["PROGRAM"], f"{name}.asm", f"{name}.cases", *options]
    with open("output", "w") as output:
        _, status, usage = os.wait4(subprocess.Popen(command, stdout=output).pid, 0)
    assert status == 0
    return closing(pathlib.Path("output").read_text()), usage.ru_maxrss / 1024


def many_variations():
    """There are 1.2 billion, as each of 20,000 inputs can be any of 60,000 values."""
    code = ["input a", "input b", "output a", "halt"] + [f"output {10 * n}" for n in range(20_000)]
    loads.save("many", code, [f"case {n}: {-n - 5} -9 -> {-n - 5}" for n in range(10_000)])
    few, least = measure("many", "--suggest=10")
    many, most = measure("many", "--suggest=2000000")
    assert (few[:2], many[:2]) == ([10, 1_200_040_000], [2_000_000, 1_200_040_000]), (few, many)
    assert most < least + 10, (least, most)


def endless_output():
    """A variation prints 30 million words before it runs out of steps, and none of them is kept."""
    loads.save("endless", ["input n", "again: output n", "blt n, 0, again", "halt"], ["one: 0 -> 0"])
    _, least = measure("endless", "--suggest=1")
    numbers, most = measure("endless", "--suggest=1", "--steps=60000000")
    assert numbers[:3] == [1, 2, 1] and most < least + 10, (numbers, least, most)


def many_kept():
    """Each tier needs tests of its own, and each of those also catches what the lower tiers' do."""
    code = ["input a"] + [f"blt a, {10 * n}, end\nadd sum, sum, {n}" for n in range(1, 2_001)]
    loads.save("tiers", code + ["end: output sum", "halt"], ["zero: 0 -> 0"])
    output = large.report_on("tiers", "--suggest=100000")
    *_, caught, survivors = closing(output)
    totals = large.run("tiers", code + ["end: output sum", "halt"], ["zero: 0 -> 0", output])
    assert totals["Mutants"] - totals["Caught"] == survivors - caught == 1, (totals, survivors, caught)
    assert "\nsuggested 4000: " in output


def many_unread():
    """The program reads one of a million inputs, but a survivor reads 600,001, so those stay."""
    code = ["input a", "output a", "jump end", "again: input b", "add n, n, 1", "blt n, 600000, again"]
    loads.save("unread", code + ["end: halt"], [f"long: {'0 ' * 1_000_000}-> 0"])
    output = large.report_on("unread", "--suggest=1", "--steps=2000000", "--verify")
    assert f"\nsuggested 1: -1 {'0 ' * 600_000}-> -1\n" in output


if __name__ == "__main__":
    statement()
    many_variations()
    endless_output()
    many_kept()
    many_unread()

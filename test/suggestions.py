#!/usr/bin/env python3
"""Runs --suggest in the built program, $PROGRAM, on the statement sample and on large loads."""
import re

import command
import loads


def catchers(code, cases):
    """Lists the line, the text and the test of each mutant in the Caught table."""
    rows = command.run("catchers", (code, cases)).output.split("\n\n")[0].splitlines()[2:]
    return sorted((row[0], row[2], row[3]) for row in (re.split("  +", row.strip()) for row in rows))


def closing(output):
    """Returns the numbers in the closing lines."""
    words = re.findall(r"[\d,]+", output[output.rindex("# Variations tried") :])
    return [int(word.replace(",", "")) for word in words]


def shortened(cases, output):
    """Checks that each test has the first inputs of its variation, and counts those that lack some."""
    mine = dict(re.findall(r"^([^#\n]*):(.*)->", "\n".join(cases), re.MULTILINE))
    pattern = r"# From (.*?), with input (\d+) changed from \S+ to (\S+)\. .*?\nsuggested \d+:(.*?)->"
    count = 0
    for name, position, value, printed in re.findall(pattern, output, re.DOTALL):
        whole, inputs = mine[name].split(), printed.split()
        whole[int(position) - 1] = value
        assert len(inputs) >= int(position) and inputs == whole[: len(inputs)], (name, printed)
        count += len(inputs) < len(whole)
    return count


def statement():
    code = loads.STATEMENT.read_text().splitlines()
    cases = loads.STATEMENT.with_suffix(".cases").read_text().splitlines()
    run = command.run("statement", (code, cases), "--suggest=100000")
    output = run.output
    assert run.cpu_seconds < 2
    assert output.endswith("35,060 of 35,060\n# Variations skipped: 935\n# Survivors caught: 112 of 166\n")
    assert "\nsuggested 4: 0 42000 0 4 0 -> -4\n" in output
    assert "\nsuggested 7: 2 9000000 0 0 -> 0 0 0 0 0 8170 9008170\n" in output
    assert shortened(cases, output) == 7

    verified = command.run("statement", (code, cases), "--suggest=100000", "--verify", most_cores=1)
    assert verified.output == output + "# Verified by running each mutant alone.\n"

    # Once it's appended, the report has just the catches that it lists, and needs each of its tests.
    blocks = output.split("\n\n")[1:-1]
    assert len(blocks) == 45
    expected = catchers(code, cases)
    for block in blocks:
        name = block.splitlines()[-1].split(":")[0]
        expected += [(*row, name) for row in re.findall(r"^#   line (\d+): (.*)", block, re.MULTILINE)]
    assert catchers(code, cases + [output]) == sorted(expected)
    for block in blocks:
        assert len(catchers(code, cases + [output.replace(block, "")])) < len(expected), block


def many_variations():
    """There are 1.2 billion, as each of 20,000 inputs can be any of 60,000 values."""
    code = ["input a", "input b", "output a", "halt"] + [f"output {10 * n}" for n in range(20_000)]
    load = code, [f"case {n}: {-n - 5} -9 -> {-n - 5}" for n in range(10_000)]
    few, many = (command.run("many", load, f"--suggest={count}") for count in [10, 2_000_000])
    assert closing(few.output)[:2] == [10, 1_200_040_000], few
    assert closing(many.output)[:2] == [2_000_000, 1_200_040_000], many
    assert many.megabytes < few.megabytes + 10, (few.megabytes, many.megabytes)


def endless_output():
    """A variation prints 30 million words before it runs out of steps, and none of them is kept."""
    load = ["input n", "again: output n", "blt n, 0, again", "halt"], ["one: 0 -> 0"]
    short = command.run("endless", load, "--suggest=1")
    long = command.run("endless", load, "--suggest=1", "--steps=60000000")
    assert closing(long.output)[:3] == [1, 2, 1], long
    assert long.megabytes < short.megabytes + 10, (short.megabytes, long.megabytes)


def many_kept():
    """Each tier needs tests of its own, and each of those also catches what the lower tiers' do."""
    code = ["input a"] + [f"blt a, {10 * n}, end\nadd sum, sum, {n}" for n in range(1, 2_001)]
    code += ["end: output sum", "halt"]
    output = command.run("tiers", (code, ["zero: 0 -> 0"]), "--suggest=100000").output
    *_, caught, survivors = closing(output)
    totals = command.run("tiers", (code, ["zero: 0 -> 0", output])).totals()
    assert totals["Mutants"] - totals["Caught"] == survivors - caught == 1, (totals, survivors, caught)
    assert "\nsuggested 4000: " in output


def many_unread():
    """The program reads one of a million inputs, but a survivor reads 600,001, so those stay."""
    code = ["input a", "output a", "jump end", "again: input b", "add n, n, 1", "blt n, 600000, again"]
    load = code + ["end: halt"], [f"long: {'0 ' * 1_000_000}-> 0"]
    output = command.run("unread", load, "--suggest=1", "--steps=2000000", "--verify").output
    assert f"\nsuggested 1: -1 {'0 ' * 600_000}-> -1\n" in output


if __name__ == "__main__":
    statement()
    many_variations()
    endless_output()
    many_kept()
    many_unread()

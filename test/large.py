#!/usr/bin/env python3
"""Runs the built program, $PROGRAM, on large generated programs."""
import os
import random
import re
import subprocess


def run(name, code, cases, *options):
    """Returns the numbers at the end of the report, by their titles."""
    for suffix, lines in [("asm", code), ("cases", cases)]:
        with open(f"{name}.{suffix}", "w") as file:
            file.write("\n".join(lines) + "\n")
    command = [os.environ["PROGRAM"], f"{name}.asm", f"{name}.cases", *options]
    report = subprocess.run(command, check=True, stdout=subprocess.PIPE, text=True).stdout
    rows = re.findall(r"^([A-Z].*?)  +([\d,]+)", report, re.MULTILINE)
    return {title: int(number.replace(",", "")) for title, number in rows}


def many_rules(name, rule_count, case_count, *options):
    """Adds up the fees that many rules charge on one amount."""
    rng = random.Random(1)
    rules = [
        (rng.randrange(1_000_000), rng.randrange(50, 900), rng.randrange(100, 9000))
        for _ in range(rule_count)
    ]
    code = ["input amount"]
    for n, (threshold, divisor, cap) in enumerate(rules):
        code += [f"blt amount, {threshold}, skip{n}", f"div fee, amount, {divisor}"]
        code += [f"min fee, fee, {cap}", f"store {n}, fee", "add total, total, fee", f"skip{n}:"]
    code += ["output total", "halt"]

    cases = []
    for n in range(case_count):
        amount = rng.randrange(900_000)
        total = sum(min(amount // d, cap) for threshold, d, cap in rules if amount >= threshold)
        cases.append(f"case {n}: {amount} -> {total}")

    totals = run(name, code, cases, *options)
    assert totals["Mutants"] == 38 * rule_count + 3, totals
    unreached = sum(threshold > max(int(c.split()[2]) for c in cases) for threshold, _, _ in rules)
    assert totals["Survived, never reached"] == 29 * unreached, totals


def full_memory():
    """Fills all 8 MB of memory, and then forks 50,000 machines that write to a few pages.

    A fork that copied the memory would make this copy 400 GB.
    """
    blocks = 10_000
    code = ["fill: store at, 1", "add at, at, 512", "blt at, 1048576, fill"]
    for n in range(blocks):
        code += [f"store {n + 1}, 7", f"load word, {n + 1}", "output word"]
        code += ["set word, 0"]
    code += ["halt"]
    totals = run("memory", code, ["sevens: -> " + "7 " * blocks])
    assert totals["Machines split off"] > 5 * blocks, totals


many_rules("verified", 200, 50, "--verify")
many_rules("rules", 2_000, 100)
full_memory()

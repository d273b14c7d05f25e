#!/usr/bin/env python3
"""Runs the built program, $PROGRAM, on large generated programs."""
import command
import loads


def many_rules(name, rule_count, case_count, *options):
    code, cases = loads.chain(rule_count, case_count)
    totals = command.run(name, (code, cases), *options).totals()
    assert totals["Mutants"] == 38 * rule_count + 3, totals
    highest = max(int(case.split()[2]) for case in cases)
    unreached = sum(int(line.split(",")[1]) > highest for line in code if line.startswith("blt"))
    assert totals["Survived, never reached"] == 29 * unreached, totals
    return totals


def expect_counts(totals, *counts):
    """The counts are those of the plain design, in which every fork ran all of its steps."""
    titles = ["Caught", "Survived, changed a value unnoticed", "Survived, never changed a value"]
    titles += ["Steps if each mutant ran alone", "Steps run", "Previews of a mutant's instruction"]
    assert tuple(totals[title] for title in titles + ["Machines split off"]) == counts, totals


def full_memory():
    """Fills all 8 MB of memory, and then forks 50,000 machines that write to a few pages.

    A fork that copied the memory would make this copy 400 GB.
    """
    blocks = 10_000
    code = ["fill: store at, 1", "add at, at, 512", "blt at, 1048576, fill"]
    for n in range(blocks):
        code += [f"store {n + 1}, 7", f"load word, {n + 1}", "output word"]
        code += ["set word, 0"]
    code += ["halt"]
    totals = command.run("memory", (code, ["sevens: -> " + "7 " * blocks])).totals()
    assert totals["Machines split off"] > 5 * blocks, totals


def mixed_sizes():
    """Large tests cut short the batches that small ones have grown, on real cores."""
    code = ["input end", "fill: store at, end", "add at, at, 32", "blt at, end, fill"]
    code += ["load word, 0", "output word", "halt"]
    ends = ([1] * 500 + [64_000] * 20) * 3
    cases = [f"case {n}: {end} -> {end}" for n, end in enumerate(ends)]
    command.run("mixed", (code, cases), "--verify", "--steps=7000")


def many_registers():
    """Nearly every fork starts from a patched checkpoint. The program panics if it takes more steps."""
    numbers = range(1, 60_001)
    code = [f"set r{n}, {n}\noutput r{n}" for n in numbers] + ["halt"]
    load = code, [f"all: -> {loads.words(numbers)}"]
    totals = command.run("registers", load, "--steps=200000").totals()
    assert totals["Steps run"] == 659_999, totals


def any_cores():
    """Each test catches more mutants, so the order of the jobs decides where the checkpoints are."""
    code = ["input a"]
    for n in range(400):
        code += [f"add r{n}, a, {n}", f"bne a, {n}, past{n}", f"output r{n}"]
        code += [f"past{n}: call in{n}", "halt", f"in{n}:"]
    load = code + ["halt"], [f"case {a}: {a} -> {2 * a}" for a in range(0, 400, 10)]
    verified = command.run("cores", load, "--verify").output
    for count in [1, 2, 3, None, None, None]:
        report = command.run("cores", load, most_cores=count).output
        assert verified == report + "\nVerified by running each mutant alone.\n", count


if __name__ == "__main__":
    many_rules("verified", 200, 50, "--verify")
    totals = many_rules("rules", 5_000, 100)
    expect_counts(totals, 128_355, 18_287, 28_484, 95_528_207_209, 9_182_528_815, 5_073_695, 1_034_959)
    totals = command.run("products", loads.bank(40, 5_000)).totals()
    expect_counts(totals, 46_450, 1_256, 3_787, 649_068_090_586, 2_018_555_312, 36_700_376, 186_904)
    command.run("bank", loads.bank(2, 24, own_registers=True), "--verify")
    full_memory()
    mixed_sizes()
    many_registers()
    any_cores()

#!/usr/bin/env python3
"""Checks that a step costs the built program, $PROGRAM, about the same however large its state is.

Each time is the CPU's, and is only compared with another from the same run of this script.
"""
import command
import loads


def time_per_step(setup, turns):
    """The setup leaves faults in v, and each rule then looks at v and loops for a few turns."""
    code = list(setup)
    for n in range(300):
        code += ["max w, v, 0", f"jump start{n}", f"start{n}: set i, 0"]
        code += [f"again{n}: add i, i, 1", f"blt i, {turns}, again{n}"]
    run = command.run("growth", (code + ["halt"], ["quiet: ->"]), "--survivors", "--steps=135000")
    return run.cpu_seconds / run.totals()["Steps run"]


def table(is_large):
    """A fault reaches 6,000 pages of memory, or else one page as many times."""
    code = ["fill:"] + ["add v, v, 3"] * 12 + ["store at, v", f"add at, at, {32 * is_large}"]
    return code + ["add row, row, 1", "blt row, 6000, fill"]


def lookups(is_large):
    """A fork reads 6,000 pages, or else one page as many times."""
    code = ["look:"] + ["add v, v, 3"] * 12 + ["load word, at", f"add at, at, {32 * is_large}"]
    return code + ["add row, row, 1", "blt row, 6000, look"]


def registers(is_large):
    """A fault reaches 1,500 registers, or else one register as many times."""
    return ["add v, v, 3"] * 12 + [f"set r{n * is_large}, v" for n in range(1_500)]


def calls(is_large):
    """The rules run inside 1,500 calls, or else after as many jumps."""
    code = ["add v, v, 3"] * 12 + ["deeper: bge depth, 1500, rules", "add depth, depth, 1"]
    return code + [f"{'call' if is_large else 'jump'} deeper", "rules:"]


def check(setup, turns):
    ratio = time_per_step(setup(True), turns) / time_per_step(setup(False), turns)
    assert ratio < 5, f"{setup.__name__}, {turns} turns: a step takes {ratio:.1f} times as long"


def used_once(count, own_registers, case_count):
    """The first test writes a register of each routine, and the others mustn't pay for that."""
    code, cases = loads.routines(count, own_registers, case_count)
    once = [f"set a{n * own_registers}, x" for n in range(count)] + ["halt"]
    code = ["input x", "beq x, 0, once"] + code[1:] + ["once:"] + once
    return code, ["all: 0 ->"] + cases


def check_unused(load):
    own, shared = (
        command.run("growth", load(20_000, own_registers, 2_000), "--survivors").cpu_seconds
        for own_registers in [True, False]
    )
    assert own < 8 * shared, f"{load.__name__}: unused registers take {own / shared:.1f} times as long"


if __name__ == "__main__":
    check_unused(loads.routines)
    check_unused(used_once)
    for setup in [table, lookups, registers, calls]:
        for turns in [13, 60]:
            check(setup, turns)

#!/usr/bin/env python3
"""Has the built program, $PROGRAM, verify itself on random programs with many, long tests.

    test/random_programs.py [FIRST_SEED END_SEED]

The programs in src/generated.tests are too small to fill a batch, use up the checkpoints' budget
or give a search many stretches to pass over. These always halt, and never crash.
"""
import random
import sys

import command
import loads

REGISTERS = ["a", "b", "c", "fee", "rate"]
TOTALS = ["sum", "tally"]
# The edges of a page, of the pages that stay at their own positions, and of memory.
TABLES = [0, 20, 64, 16_370, 500_000, 1_048_576 - 400]


class Writer:
    """Registers stay within 1,000 of zero, apart from the totals."""

    def __init__(self, rng):
        self.rng, self.labels = rng, 0
        self.tables = rng.sample(TABLES, 3)

    def label(self):
        self.labels += 1
        return f"l{self.labels}"

    def value(self):
        return self.rng.choice(REGISTERS + ["turn", "0", "1", "2", "7"])

    def locate(self):
        """Returns the code that works out an address, and the operand that then holds it."""
        table = self.rng.choice(self.tables)
        if self.rng.random() < 0.5:
            return [], table + self.rng.choice([0, 1, 11, 12, 31, 32])
        return [f"rem at, turn, {self.rng.choice([2, 40, 400])}", f"add at, at, {table}"], "at"

    def statement(self, may_call=True):
        rng = self.rng
        register, total = rng.choice(REGISTERS), rng.choice(TOTALS)
        match rng.randrange(12):
            case 0 | 1:
                forms = ["add {0}, {0}, {1}", "add {0}, {1}, {0}", "sub {0}, {0}, {1}"]
                return [rng.choice(forms).format(total, self.value())]
            case 2 | 3:
                code, location = self.locate()
                return code + [f"store {location}, {self.value()}"]
            case 4:
                code, location = self.locate()
                return code + [f"load {register}, {location}"]
            case 5:
                opcode = rng.choice(["add", "sub", "mul", "min", "max"])
                first = f"{opcode} {register}, {self.value()}, {self.value()}"
                return [first, f"rem {register}, {register}, 1000"]
            case 6:
                return [f"div {register}, {self.value()}, {rng.choice([-1, 1, 3, 200])}"]
            case 7:
                return [f"set {register}, {self.value()}"]
            case 8 if may_call:
                return [f"call routine{rng.randrange(2)}"]
            case 9 if rng.random() < 0.3:
                return [f"output {rng.choice(REGISTERS + TOTALS)}"]
        past = self.label()
        opcode = rng.choice(list(loads.BRANCHES))
        branch = f"{opcode} {self.value()}, {rng.choice([self.value(), rng.randrange(300)])}, {past}"
        return [branch] + self.statement(may_call) + [f"{past}:"]

    def stage(self):
        again, past = self.label(), self.label()
        body = [line for _ in range(self.rng.randint(1, 5)) for line in self.statement()]
        turns = self.rng.choice(["1", "1", "1", "3", "40", "count"])
        code = ["set turn, 0", f"{again}:"] + body + ["add turn, turn, 1"]
        code += [f"blt turn, {turns}, {again}"]
        if self.rng.random() < 0.4:  # Only a few tests reach it.
            code = [f"bgt kind, {self.rng.randrange(30)}, {past}"] + code + [f"{past}:"]
        return code

    def program(self):
        rng = self.rng
        code = ["input kind", "input count", "input depth", "input a", "input b"]
        start = rng.choice([0, 0, 2**62 - 500, -(2**62) + 500, 2**63 - 10**8])
        code += [f"set tally, {start}"]

        # The stages run inside nested calls, which make each checkpoint large.
        code += ["call nest", f"output {rng.choice(REGISTERS + TOTALS)}", "halt"]
        code += ["nest: ble depth, 0, stages", "sub depth, depth, 1", "call nest", "ret", "stages:"]
        code += [line for _ in range(rng.choice([3, 6, 25])) for line in self.stage()] + ["ret"]
        for number in range(2):
            code += [f"routine{number}:"] + self.statement(may_call=False) + ["ret"]

        # Unreached registers push the others apart, as those of other routines do.
        for name in ["c", "fee", "rate", "sum", "at"]:
            code += [f"input {name}{n}" for n in range(rng.choice([0, 0, 63]))] + [f"input {name}"]
        return code


def check(seed):
    rng = random.Random(seed)
    code = Writer(rng).program()
    interpreter, cases, longest = loads.Interpreter(code), [], 0
    for n in range(rng.choice([5, 30, 90])):
        inputs = [rng.randrange(100), rng.choice([1, 2, 9, 30, 400]), rng.choice([0] * 8 + [900])]
        inputs += [rng.choice([0, 1, 2, rng.randrange(-999, 999)]) for _ in range(2)]
        outputs = interpreter.run(inputs)
        longest = max(longest, interpreter.steps)
        cases.append(f"case {n}: {loads.words(inputs)} -> {loads.words(outputs)}")

    # The limit is at or a little above what the longest test needs, so many mutants end near it.
    limit = longest + rng.choice([0, 1, 5, longest])
    for options in [[], ["--suggest=300"]] if seed % 4 == 0 else [[]]:
        command.run(f"seed{seed}", (code, cases), f"--steps={limit}", "--verify", *options)


if __name__ == "__main__":
    for seed in range(*map(int, sys.argv[1:] or [0, 100])):
        check(seed)

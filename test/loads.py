"""Generates large programs and their cases, each as a list of lines."""
import itertools
import multiprocessing
import operator
import pathlib
import random
import re

STATEMENT = pathlib.Path(__file__).parent.parent / "samples" / "statement.asm"


def save(name, code, cases):
    for suffix, lines in [("asm", code), ("cases", cases)]:
        pathlib.Path(f"{name}.{suffix}").write_text("\n".join(lines) + "\n")


def words(numbers):
    return " ".join(map(str, numbers))


def chain(rule_count, case_count):
    """Adds up the fees that many rules charge on one amount."""
    rng = random.Random(1)
    rules = [
        (rng.randrange(1_000_000), rng.randrange(50, 900), rng.randrange(100, 9000))
        for _ in range(rule_count)
    ]
    code = ["input amount"]
    for n, (threshold, divisor, cap) in enumerate(rules):
        code += [f"blt amount, {threshold}, skip{n}", f"div fee, amount, {divisor}"]
        code += [f"min fee, fee, {cap}", f"store {n}, fee", "add total, total, fee", f"skip{n}:"]
    code += ["output total", "halt"]

    cases = []
    for n in range(case_count):
        amount = rng.randrange(900_000)
        total = sum(min(amount // d, cap) for threshold, d, cap in rules if amount >= threshold)
        cases.append(f"case {n}: {amount} -> {total}")
    return code, cases


def after_loop(turns, code, outputs, case_count):
    """Puts a loop of this many turns before the code, and a halt after it."""
    code = ["input n", "again: add i, i, 1", "blt i, n, again"] + code + ["halt"]
    return code, [f"case {n}: {turns} -> {words(outputs)}" for n in range(case_count)]


def passes(count, stride, end, case_count):
    """Each of many loops adds the input to some of the words of one table."""
    code = ["input x"]
    for n in range(count):
        code += ["set a, 0", f"pass{n}: load v, a", "add v, v, x", "store a, v"]
        code += [f"add a, a, {stride}", f"blt a, {end}, pass{n}"]
    code += ["load v, 64", "output v", "halt"]
    return code, [f"case {x}: {x} -> {count * x}" for x in range(1, case_count + 1)]


def routines(count, own_registers, case_count):
    """Each test calls the same 64 of many small routines, which are spread through the listing."""
    code = ["input x"] + [f"call f{count // 64 * n}" for n in range(64)] + ["output total", "halt"]
    for n in range(count):
        a, b, c = (f"{name}{n * own_registers}" for name in "abc")
        code += [f"f{n}: div {a}, x, 200", f"min {b}, {a}, 25", f"max {c}, {b}, 1"]
        code += [f"add total, total, {c}", "ret"]
    return code, [f"case {x}: {x} -> 1600" for x in range(10_001, 10_001 + case_count)]


def bank(product_count, case_count, own_registers=False):
    """Gives each product a copy of the statement sample, with other amounts and rates."""
    code = ["input product"] + [f"beq product, {n}, product{n}" for n in range(product_count)]
    code += ["output -9", "halt"]
    for n in range(product_count):
        code += [f"product{n}:"] + routine(n, own_registers)

    months = [month(n, n % product_count) for n in range(case_count)]
    with multiprocessing.Pool() as pool:
        outputs = pool.map(Interpreter(code).run, months)
    return code, [f"account {n}: {words(months[n])} -> {words(outputs[n])}" for n in range(case_count)]


def routine(product, own_registers):
    rng = random.Random(product)
    text = re.sub(r"#.*", "", STATEMENT.read_text())
    names = set(re.findall(r"(\w+):", text))
    if own_registers:
        names |= set(re.findall(r"(?:set|add|sub|mul|div|rem|min|max|load|input) (\w+)", text))

    def vary(match):
        word = match[0]
        if word in names:
            return f"{word}_{product}"
        if word.isdigit() and int(word) >= 40 and int(word) not in (500, 1000, 5000, 10000):
            return str(int(int(word) * rng.uniform(0.7, 1.3)))
        return word

    return re.sub(r"\w+", vary, text).splitlines()


def month(seed, product):
    rng = random.Random(seed)
    count = rng.randint(5, 120)
    balance, limit = int(10 ** rng.uniform(3, 6.7)), rng.choice([0, 0, 50_000, 200_000])
    inputs = [product, rng.randrange(4), balance, limit, count]
    for _ in range(count):
        kind = rng.choice([0, 1, 2, 2, 2, 2, 3, 4, 5, 6, 7])
        scale = 5 if kind < 2 else 10 if kind == 6 and rng.random() < 0.3 else 1
        inputs += [rng.randint(1, 30), kind, int(10 ** rng.uniform(2, 5.3)) * scale]
    return inputs


def divide(a, b):
    return abs(a) // abs(b) * (1 if (a < 0) == (b < 0) else -1)


ARITHMETIC = {"add": operator.add, "sub": operator.sub, "mul": operator.mul, "min": min, "max": max}
ARITHMETIC |= {"div": divide, "rem": lambda a, b: a - divide(a, b) * b}
BRANCHES = {f"b{name}": getattr(operator, name) for name in "eq ne lt le gt ge".split()}


class Interpreter:
    """Finds what a correct program prints. A constant is a register that's named by its digits."""

    def __init__(self, lines):
        self.code, self.labels = [], {}
        for line in lines:
            label, _, rest = line.rpartition(":")
            self.labels[label] = len(self.code)
            if rest.strip():
                self.code.append((rest.replace(",", " ").split() + [""] * 3)[:4])
        words = {word for instruction in self.code for word in instruction} - set(self.labels)
        self.start = {word: int(word) if word.lstrip("-").isdigit() else 0 for word in words}

    def run(self, inputs):
        values, memory, returns, outputs, at = dict(self.start), {}, [], [], 0
        inputs = iter(inputs)
        for steps in itertools.count(1):
            opcode, x, y, z = self.code[at]
            at += 1
            if opcode in ARITHMETIC:
                values[x] = ARITHMETIC[opcode](values[y], values[z])
            elif opcode in BRANCHES:
                at = self.labels[z] if BRANCHES[opcode](values[x], values[y]) else at
            elif opcode == "load":
                values[x] = memory.get(values[y], 0)
            elif opcode == "store":
                memory[values[x]] = values[y]
            elif opcode in ("jump", "call"):
                returns += [at] * (opcode == "call")
                at = self.labels[x]
            elif opcode == "ret":
                at = returns.pop()
            elif opcode in ("set", "input"):
                values[x] = values[y] if opcode == "set" else next(inputs)
            elif opcode == "output":
                outputs.append(values[x])
            elif opcode == "halt":
                self.steps = steps
                return outputs

#!/usr/bin/env python3
"""A program takes about as long wherever its jumps go.

Each command's processor time on a state machine is compared with its time on a tame copy, whose
jumps all go to the first state. So the limits hold on a slow or a busy computer too.
"""
import concurrent.futures
import os
import random
import re
import subprocess
import sys
import tempfile

TOP = os.getcwd()
COMMANDS = [
    "record p.asm -i good.txt -o good",
    "record p.asm -i bad.txt -o bad",
    "diff good bad",
    "why good bad",
    "show bad --to 1",
]


def machine(states, target):
    """Goes from each state to target(state, digit), and prints the state that it ends in."""
    return "fn main\n" + "".join(
        f"s{state}:\nset r2, {state}\nin r1\nblt r1, 0, done\n"
        f"beq r1, 49, s{target(state, 1)}\njmp s{target(state, 0)}\n"
        for state in range(states)
    ) + "done:\nout r2\nret\n"


def remainders(states):
    return machine(states, lambda state, digit: (2 * state + digit) % states)


def shapes(states):
    """Machines whose jumps enter, leave and repeat deeply nested loops in many ways."""
    draw = random.Random(1)
    rules = {
        "on": lambda state: state + 1,
        "anywhere": lambda state: draw.randrange(states),
        "back": lambda state: max(state - 1, 0),
        "across": lambda state: states - 1 - state,
        "nearby": lambda state: state + draw.randrange(-50, 50),
    }

    for zero in ["on", "anywhere"]:
        for one in ["anywhere", "back", "across", "nearby"]:
            source = machine(states, lambda state, digit: rules[[zero, one][digit]](state) % states)
            yield f"{states:,} states that go {zero} or {one}", source


def keywords(count):
    """Aho and Corasick's matcher for some random words."""
    draw, letters = random.Random(1), "etaoinshrdlu"
    words = {"".join(draw.choices(letters, k=8)) for _ in range(count)}
    states = {word[:size] for word in words for size in range(9)}
    lines = ["fn main"]
    for state in sorted(states):
        lines += [f"s0{state}:"] + ["out 1"] * (state in words)
        lines += ["in r1", "blt r1, 0, done", f"try{state}:"]
        lines += [f"beq r1, {ord(c)}, s0{state}{c}" for c in letters if state + c in states]
        back = next(state[size:] for size in range(1, 10) if state[size:] in states)
        lines.append(f"jmp try{back}" if state else "jmp s0")
    return "\n".join(lines + ["done:", "ret"])


def seconds(command, name):
    before = os.times()
    arguments = [os.environ["PROGRAM"], *command.split()]
    ran = subprocess.run(arguments, capture_output=True, text=True, timeout=200)
    if ran.returncode not in ([0] if command.startswith(("record", "show")) else [0, 1]):
        sys.exit(f"{name}: {command} exited with {ran.returncode}: {ran.stderr}")
    after = os.times()
    return sum(after[2:4]) - sum(before[2:4])


def write(name, text):
    with open(name, "w") as file:
        file.write(text)


def expect_quick(name, source, good, bad):
    os.chdir(tempfile.mkdtemp(dir=TOP))
    write("good.txt", good)
    write("bad.txt", bad)
    write("p.asm", re.sub(r" (s|try)\w*$", " s0", source, flags=re.MULTILINE))
    tame = [seconds(command, name) for command in COMMANDS]
    write("p.asm", source)
    for command, usual in zip(COMMANDS, tame):
        taken = seconds(command, name)
        print(f"{name}: {command} took {taken:.2f} s, and {usual:.2f} s when tame")
        # Little of a tame copy can run, so it has far fewer loops and branches to name.
        if taken > 8 * usual + 1:
            sys.exit(f"{name}: {command} is too slow")


def cases():
    # Opening a large program.
    yield "50,000 keywords", keywords(50_000), "the toe", "the tie"
    yield "remainders by 50,021", remainders(50_021), "1010", "1011"
    for name, source in shapes(50_000):
        yield name, source, "1010", "1011"

    # Taking many steps.
    digits = "".join(random.Random(1).choices("01", k=5_000_000))
    yield "remainders by 5,003", remainders(5_003), digits + "0", digits + "1"
    for name, source in shapes(5_000):
        yield name, source, digits[:1_000_000], "1" + digits[:1_000_000]


if __name__ == "__main__":
    with concurrent.futures.ProcessPoolExecutor(3) as pool:
        for trial in [pool.submit(expect_quick, *case) for case in cases()]:
            trial.result()

#!/usr/bin/env python3
"""Runs the built program on menus that are larger than a real laptop's, and replays its listing.

Arguments: the number of questions, and of seeds to try.
"""
import os
import random
import re
import subprocess
import sys
import time
from dataclasses import dataclass
from pathlib import Path

# These are in the block's last byte, which starts as zero.
TRAPS = """\
toggle Hen at {offset} bit 0 when Egg == on
toggle Egg at {offset} bit 1 when Hen == on
toggle Latch at {offset} bit 2 when Latch == off
toggle Behind at {offset} bit 3 when Latch == on
"""


@dataclass
class Question:
    name: str
    first_bit: int
    width: int
    top: int
    gates: list  # Each gate is a list of alternatives, each (question, value, is_equal).
    is_locked: bool

    def read(self, block):
        return block >> self.first_bit & (1 << self.width) - 1

    def written(self, block, value):
        return block ^ (self.read(block) ^ value) << self.first_bit

    def is_available(self, block):
        return all(any((q.read(block) == v) == eq for q, v, eq in gate) for gate in self.gates)


class Need(list):
    """A gate that's written with `needs`."""


def in_effect(questions, block):
    """Returns their names. A condition only names earlier questions."""
    names = set()
    for question in questions:
        if all(any((q.read(block) == v) == eq and q.name in names for q, v, eq in gate)
               for gate in question.gates if isinstance(gate, Need)):
            names.add(question.name)
    return names


def clause(gate):
    """Spells the gate as it ends a line of a menu file."""
    keyword = " needs " if isinstance(gate, Need) else " when "
    return keyword + " or ".join(f"{q.name} {'==' if eq else '!='} {v}" for q, v, eq in gate)


def write_menus_and_block(declarations, block):
    Path("menus").write_text("\n".join([f"size {len(block)}"] + declarations))
    Path("block").write_bytes(block)


def as_bytes(questions, block):
    """A block has two bytes for each question, and one for the traps."""
    return block.to_bytes(2 * len(questions) + 1, "little")


def make_menus(rng, count, has_needs):
    """Menus nest six deep. Conditions name a nearby question, or one of the first few."""
    questions, lines, open_gates = [], [], []

    def make_gate():
        switches = [q for q in questions[:8] + questions[-12:] * 3 if q.top <= 3]
        gate = [(q, rng.randint(0, q.top), rng.random() < 0.6)
                for q in rng.sample(switches, rng.choice([1, 1, 1, 2]))]
        return Need(gate) if has_needs and rng.random() < 0.5 else gate

    for index in range(count):
        if open_gates and rng.random() < 0.06:
            open_gates.pop()
            lines.append("end")
        elif index > 8 and len(open_gates) < 6 and rng.random() < 0.04:
            open_gates.append(make_gate())
            lines.append(f"menu M{index}{clause(open_gates[-1])}")
        width, top = rng.choice([(1, 1), (8, 1), (8, 1), (8, 3), (8, 200), (16, 60000)])
        first_bit = 16 * index
        if index < 8:
            width, top = 8, 1
        elif rng.random() < 0.05:
            first_bit = rng.choice(questions[-8:]).first_bit
        own = [make_gate()] if index > 8 and rng.random() < 0.3 else []
        is_locked = index >= 8 and rng.random() < 0.02
        questions.append(Question(f"Q{index}", first_bit, width, top, open_gates + own, is_locked))
        lines.append(f"number Q{index} at {first_bit // 8} width {width} range 0..{top}"
                     + " locked" * is_locked + "".join(map(clause, own)))
    return questions, lines + ["end"] * len(open_gates)


def run(name, profile_lines, *options):
    Path("profile").write_text("\n".join(profile_lines))
    began = time.monotonic()
    result = subprocess.run([os.environ["PROGRAM"], "menus", "block", "profile", "-o", "new", *options],
                            capture_output=True, text=True)
    last_line = (result.stdout + result.stderr).splitlines()[-1]
    print(f"{name}: {len(profile_lines)} answers, {time.monotonic() - began:.2f} s: {last_line}")
    return result


def profile_for(wanted):
    return [f"{q.name} = {value}" for q, value in wanted]


def check_applied(name, questions, start, wanted, locked_bits, *options):
    result = run(name, profile_for(wanted), "--max-extra", str(len(questions)), *options)
    assert result.returncode == 0

    # `owed` has the bits that an extra edit changed, and no requested edit has entered since.
    block, owed, answers = start, 0, {q.name: value for q, value in wanted}
    edits = re.findall(r"^(?:extra|requested|restored) +Q(\d+): \d+ -> (\d+)", result.stdout, re.M)
    for index, value in edits:
        question = questions[int(index)]
        assert question.is_available(block) and int(value) <= question.top
        before, block = block, question.written(block, int(value))
        assert (block ^ start) & locked_bits == 0
        is_requested = answers.get(question.name) == int(value)
        owed = question.written(owed, 0) if is_requested else owed | before ^ block
    assert all(q.read(block) == value and q.read(owed) == 0 for q, value in wanted)
    assert answers.keys() <= in_effect(questions, block)
    edited = [questions[index] for index in sorted({int(index) for index, _ in edits})]
    left = [q.name for q in edited if q.name not in answers and q.read(block) != q.read(start)]
    assert re.findall(r"^left +(Q\d+)", result.stdout, re.M) == (left if options else [])
    assert Path("new").read_bytes() == as_bytes(questions, block)
    os.remove("new")
    return result.stdout.splitlines()[-1]


def make_machine(rng, count, has_needs):
    """Writes menus and a block, and returns them with answers that are likely to be possible."""
    questions, lines = make_menus(rng, count, has_needs)
    start, locked_bits = rng.getrandbits(16 * count), 0
    for q in questions:
        start = q.written(start, rng.randint(0, q.top))
        if q.is_locked:
            locked_bits |= (1 << q.width) - 1 << q.first_bit
    write_menus_and_block(lines + [TRAPS.format(offset=2 * count)], as_bytes(questions, start))

    # Someone wanders through the menus, so the answers agree, and each question can be revealed.
    end, edited = start, {}
    for _ in range(3 * count):
        q = rng.choice(questions)
        after = q.written(end, rng.randint(0, q.top))
        if q.is_available(end) and (after ^ start) & locked_bits == 0:
            end, edited[q.name] = after, q
    effective = in_effect(questions, end)
    answers = [(q, q.read(end)) for q in edited.values() if q.read(end) <= q.top and q.name in effective]
    return questions, start, locked_bits, answers


def try_needs(count, seed):
    rng = random.Random(seed)
    questions, start, locked_bits, answers = make_machine(rng, count, True)
    wanted = rng.sample(answers, min(count // 5, len(answers)))
    for options in [[], ["--put-back"]]:
        check_applied(f"needs, seed {seed}", questions, start, wanted, locked_bits, *options)


def make_toggles(count, gates_after):
    """Writes toggles that are all off. `gates_after` makes each one's gates from those before it."""
    questions, lines = [], []
    for index in range(count):
        gates = gates_after(questions)
        questions.append(Question(f"Q{index}", 16 * index, 8, 1, gates, False))
        lines.append(f"number Q{index} at {2 * index} range 0..1" + "".join(map(clause, gates)))
    write_menus_and_block(lines, as_bytes(questions, 0))
    return questions


def try_chains(length):
    """3,000 toggles in chains. Each chain's first half only reveals, and the rest is needed."""

    def gates_after(earlier):
        place = len(earlier) % length
        kind = Need if place > length // 2 else list
        return [kind([(earlier[-1], 1, True)])] if place else []

    questions = make_toggles(3000, gates_after)
    wanted = [(q, 1) for q in questions[4::5]]
    last_line = check_applied(f"chains of {length}", questions, 0, wanted, 0, "--put-back")
    assert "600 requested, 2400 extra and 1200 restored" in last_line


def try_forks(length):
    """One chain of toggles, in which each needs either of the two before."""

    def gates_after(earlier):
        return [Need((q, 1, True) for q in earlier[-2:])] if len(earlier) > 1 else []

    questions = make_toggles(length, gates_after)
    last_line = check_applied(f"{length} forks", questions, 0, [(questions[-1], 1)], 0)
    assert f"1 requested and {length // 2 - 1} extra" in last_line


def try_pages():
    """Two selectors and 128 pages, which take more extra edits than the default allows."""
    lines = ["number Core at 0 range 0..15", "number Point at 1 range 0..7"]
    lines += [f"number V{i} at {i + 2} when Core == {i // 8} and Point == {i % 8}" for i in range(128)]
    write_menus_and_block(lines, bytes(130))
    profile = [f"V{i} = 5" for i in range(128)]
    result = run("pages", profile)
    assert result.returncode == 3 and "--max-extra 100" in result.stderr
    assert not os.path.exists("new")
    assert run("pages", profile, "--max-extra", "127").returncode == 0
    os.remove("new")


def try_checksum(size):
    """The chains again, in a large block that's all added up. One question has the checksum's bits."""
    lines = [f"checksum Sum at 3000 width 16 over 0..{size - 1}"]
    lines += [f"toggle Q{i} at {i}" + f" when Q{i - 1} == on" * (i % 5 > 0) for i in range(3000)]
    start = bytes(3002) + random.Random(0).randbytes(size - 3002)
    profile = [f"Q{i} = on" for i in range(4, 3000, 5)]
    total = sum(start) % 65536
    end = b"\0\0\0\0\1" * 600 + ((total + 600) % 65536).to_bytes(2, "little") + start[3002:]

    for view in ["", "number View at 3000 width 16", "number View at 3000 width 16 locked"]:
        write_menus_and_block(lines + [view], start)
        result = run(f"checksum of {size} bytes", profile, "--max-extra", "2400", "--put-back")
        if view.endswith("locked"):
            assert result.returncode == 3 and "storing Sum would change View" in result.stderr
            assert not os.path.exists("new")
            continue
        assert f"warning   Sum was wrong in the starting block: 0, not {total}\n" in result.stdout
        assert Path("new").read_bytes() == end
        os.remove("new")


def try_seed(count, seed):
    rng = random.Random(seed)
    questions, start, locked_bits, answers = make_machine(rng, count, False)
    for size in [20, 200, len(answers) // 2, len(answers)]:
        check_applied(f"seed {seed}", questions, start, rng.sample(answers, size), locked_bits)

    # An impossible answer is picked out from among the others.
    for trap, message in [
        (["Hen = on"], "Hen = on can't be entered, as no edits reveal it (shown when: Egg == on)"),
        (["Behind = on", "Latch = off"],
         "no order of edits leaves all of these in place: Behind = on, Latch = off"),
    ]:
        result = run(f"seed {seed}", profile_for(answers) + trap)
        assert (result.returncode, result.stderr) == (1, f"setup-bytes: {message}\n")
        assert not os.path.exists("new")


def try_flag_words(name, words):
    """Each word is a number, and also a flag for each bit. Each flag reveals one more question.

    A word is given as its width and three values: at the start, to reveal all, and at the end.
    """
    questions, lines, wanted, start = [], [], [], 0

    def add(first_bit, width, gates):
        q = Question(f"Q{len(questions)}", first_bit, width, (1 << width) - 1, gates, False)
        questions.append(q)
        lines.append(f"number {q.name} at {first_bit // 8} bit {first_bit % 8} width {width}"
                     + "".join(map(clause, gates)))
        return q

    for width, first, key, last in words:
        word = add(16 * len(questions), width, [])
        start = word.written(start, first)
        for bit in range(width):
            flag = add(word.first_bit + bit, 1, [])
            behind = add(word.first_bit + width + 8 * bit, 8, [[(flag, key >> bit & 1, True)]])
            wanted += [(behind, 5), (flag, last >> bit & 1)]

    write_menus_and_block(lines, as_bytes(questions, start))
    check_applied(name, questions, start, wanted, 0)


try_flag_words("alternate flags", [(32, 0, 0xffffffff, 0xaaaaaaaa)])
word_rng = random.Random(0)
for widths in [[12], [24], [64], [8, 8, 8], [16, 16, 16], [8, 20, 32]]:
    try_flag_words(f"words of {widths} flags",
                   [(width, *(word_rng.getrandbits(width) for _ in range(3))) for width in widths])

try_chains(5)
try_chains(3000)
try_forks(3000)
try_pages()
try_checksum(65536)

question_count, seed_count = map(int, sys.argv[1:] or [5000, 1])
for each_seed in range(seed_count):
    try_seed(question_count, each_seed)
    for needs_seed in range(3 * each_seed, 3 * each_seed + 3):
        try_needs(3000, needs_seed)

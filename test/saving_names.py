#!/usr/bin/env python3
# Builds apps that copy README.md's example of saving names, and restarts them on a real disk.

import functools
import json
import re
import subprocess
import tempfile
from pathlib import Path

KITCHEN = ("Kitchen", "Kitchen Speaker")
DEN = ("Den", "Den Speaker")

EXAMPLE = re.search(
    r"## Keeping names after a restart.*?```stet\n(.*?)```", Path("README.md").read_text(), re.S
)[1]

# The rest of the app. It prints each set that it probes for, and stops once it has gained one.
# Another device holds the names that it's given as arguments.
MAIN = """
// This only compiles if no failure can stop the app from starting.
fn start(edit device: Device, now: MonotonicTime) -> ClaimId fails nothing {
  claim_kitchen(edit device, now)
}

fn main() {
  var device = Device("m", random.new(1)), now = Clock.monotonic()
  kitchen = start(edit device, now)
  taken = nameclaim.Message {
    sender: "z",
    kind: :announcement,
    names: Env.args().map(arg => "{arg}"),
  }

  while device.held_names(kitchen) is none and device.next_tick() is some(due) {
    now = due
    output = device.tick(now)
    for sent in output.broadcasts { Console.print("{sent.kind} {sent.names.join("+")}") }
    save_names(output, kitchen)
    save_names(device.hear(taken, now), kitchen)
  }
}
"""

Path("tmp").mkdir(exist_ok=True)
scratch = tempfile.TemporaryDirectory(dir="tmp")
FOLDER = Path(scratch.name).resolve()
SAVED = FOLDER / "kitchen.json"


def literal(names):
    return json.dumps(names, ensure_ascii=False)


@functools.cache
def app(preferred):
    """Builds the example with these preferred names in place of its own."""
    assert EXAMPLE.count(literal(KITCHEN)) == 1
    example = EXAMPLE.replace(literal(KITCHEN), literal(preferred)).replace("local/", "")
    source, program = FOLDER / "app.stet", FOLDER / f"app-{app.cache_info().currsize}"
    source.write_text("import random\n" + example + MAIN)
    subprocess.run(["stet", "build", source, "--dev", "-o", program], check=True)
    return program


def start(preferred, taken=()):
    """Runs an app until it gains a set, and returns what it broadcast."""
    run = subprocess.run([app(preferred), *taken], cwd=FOLDER, capture_output=True)
    assert run.returncode == 0, run.stderr.decode()
    return run.stdout.decode().splitlines()


def gaining(names):
    return [f"{kind} {'+'.join(names)}" for kind in ["probe", "probe", "probe", "announcement"]]


def good_file(preferred=KITCHEN, taken=()):
    SAVED.unlink(missing_ok=True)
    start(preferred, taken)
    return SAVED.read_bytes()


def an_app_gets_its_saved_names_back():
    good_file(taken=["Kitchen"])
    assert start(KITCHEN) == gaining(["Kitchen (2)", "Kitchen Speaker (2)"])


def an_app_with_a_missing_or_damaged_file_starts_and_saves_a_good_one():
    good = good_file()
    for contents in [None, b"", good[: len(good) // 2], b"\xff\xfe\x00\x80"]:
        SAVED.unlink()
        if contents is not None:
            SAVED.write_bytes(contents)
        assert start(KITCHEN) == gaining(KITCHEN), contents
        assert SAVED.read_bytes() == good, contents


def an_app_starts_whatever_is_in_its_file():
    good = good_file(taken=["Kitchen"])
    cut_short = [good[:size] for size in range(len(good))]
    not_text = [good[:at] + b"\xff" + good[at + 1 :] for at in range(len(good))]
    other_json = [b"null", b"7", b"{}", b"[]", b"[[], []]", b"[" * 100_000, good + good]
    for contents in cut_short + not_text + other_json:
        SAVED.write_bytes(contents)
        assert start(KITCHEN) == gaining(KITCHEN), contents


def a_renamed_speaker_gains_its_new_names():
    good_file(taken=["Kitchen"])
    assert start(DEN) == gaining(DEN)


def saved_names_only_come_back_for_the_preferred_names_that_they_were_gained_for():
    wishes = [
        KITCHEN,
        DEN,
        ("kitchen", "Kitchen Speaker"),
        ("Kitchen ", "Kitchen Speaker"),
        ("Kitchen", "Den Speaker"),
        ("Kitchen Speaker", "Kitchen"),
        ("Kitchen (2)", "Kitchen Speaker (2)"),
        ("Kitchen",),
    ]
    for before in wishes:
        for taken in [[], before]:
            for after in wishes:
                SAVED.unlink()
                gained = start(before, taken)[-1].removeprefix("announcement ").split("+")
                expected = gained if after == before else after
                assert start(after) == gaining(expected), (before, taken, after)


def names_that_were_saved_without_their_preferred_ones_are_ignored():
    SAVED.write_text(literal(["Kitchen (2)", "Kitchen Speaker (2)"]))
    assert start(DEN) == gaining(DEN)


with scratch:
    an_app_gets_its_saved_names_back()
    an_app_with_a_missing_or_damaged_file_starts_and_saves_a_good_one()
    an_app_starts_whatever_is_in_its_file()
    a_renamed_speaker_gains_its_new_names()
    saved_names_only_come_back_for_the_preferred_names_that_they_were_gained_for()
    names_that_were_saved_without_their_preferred_ones_are_ignored()

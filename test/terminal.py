#!/usr/bin/env python3
"""Types the answers on a real terminal, with standard output in a file, which gets only the text."""
import os
import pty
import select
import subprocess

ANSWERS = [
    ("Aerodrome:", "heathrow"),
    ("Valid from:", "2701100000"),
    ("Valid until:", "2701102359"),
    ("Daily schedule:", "SR+30-SS"),
    ("Print this schedule?", "yes"),
]


def check(has_terminal_for_questions):
    keyboard, terminal = pty.openpty()
    questions, questions_end = (keyboard, terminal) if has_terminal_for_questions else os.pipe()
    with open("out", "wb") as out:
        run = subprocess.Popen(
            [os.environ["PROGRAM"]],
            stdin=terminal,
            stdout=out,
            stderr=questions_end,
            env={**os.environ, "TERM": "xterm"},
        )

    try:
        shown = b""
        for question, answer in ANSWERS:
            while question.encode() not in shown:
                assert select.select([questions], [], [], 20)[0], (question, shown)
                shown += os.read(questions, 4096)
            assert os.path.getsize("out") == 0, question
            os.write(keyboard, f"{answer}\r".encode())

        assert run.wait(timeout=20) == 0
    finally:
        run.kill()

    assert b"2027-01-10 0835  2027-01-10 1614" in shown
    with open("out", "rb") as out:
        assert out.read() == b"JAN 10 0835-1614\n"


check(has_terminal_for_questions=True)
check(has_terminal_for_questions=False)

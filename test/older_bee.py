#!/usr/bin/env python3
"""Opens a bee that the last release before groups saved, and plays on.

Amina, Baraka, Chege, Dalia and Eshe compete, Juma judges, and the words are 一 to 十. Amina has
missed 一 in round 1, and Baraka is at the board with 二.
"""
import pathlib
import tarfile

from built_server import Person, serving


def signed_in(name):
    person = Person()
    person.call("account/sign_in", email=f"{name}@example.com", password="a-password")
    return person


def play():
    teacher, judge = signed_in("admin"), signed_in("juma")
    bee = teacher.call("bees/mine")[0]["id"]
    answer = judge.call("judging/answer", id=bee)
    marks = [{"student_id": it["student_id"], "verdict": "right"} for it in answer["writers"]]
    judge.call("judging/record", id=bee, word_id=answer["word_id"], marks=marks)

    attempts = judge.call("board/history", id=bee)["attempts"]
    results = [(it["name"], it["word"]["characters"], it["is_right"]) for it in attempts]
    assert results == [("amina", "一", False), ("baraka", "二", True)], results


with tarfile.open(pathlib.Path(__file__).parent / "data/before_groups.tar.gz") as saved:
    saved.extractall()
with serving():
    play()

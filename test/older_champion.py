#!/usr/bin/env python3
"""Opens two bees that the last release before shared titles saved, and ends the running one.

Amina, Baraka, Chege and Dalia compete in pairs, and both bees have played round 1. In "Won", Baraka
is the champion. In "Running", Dalia was withdrawn, and Baraka missed and now stands in as judge.
"""
from built_server import serving, signed_in, unpack


def check(teacher):
    running, won = teacher.call("bees/mine")
    assert won["champions"] == ["baraka"], won
    assert teacher.call("board/now", id=won["id"])["champions"] == ["baraka"]

    assert (running["champions"], running["judge"]) == ([], "baraka"), running
    plan = teacher.call("desk/plan", id=running["id"])
    assert (plan["words_left"], plan["group_size"]) == (3, 2), plan
    board = teacher.call("board/now", id=running["id"])
    standings = [it["standing"] for it in board["entrants"]]
    assert standings == ["still_in", {"out": 1}, "still_in", "withdrawn"], standings
    assert [it["name"] for it in board["latest"]] == ["chege"], board

    student_ids = [it["student_id"] for it in plan["sharing"]["students"]]
    teacher.call("desk/share_title", id=running["id"], student_ids=student_ids)
    assert [it["champions"] for it in teacher.call("bees/mine")] == [["amina", "chege"], ["baraka"]]


unpack("before_sharing.tar.gz")
with serving():
    check(signed_in("admin"))

#!/usr/bin/env python3
"""Opens a bee that the last release before groups saved, and plays on.

Amina, Baraka, Chege, Dalia and Eshe compete, Juma judges, and the words are 一 to 十. Amina has
missed 一 in round 1, and Baraka is at the board with 二.
"""
from built_server import serving, signed_in, unpack


def play():
    teacher, judge = signed_in("admin"), signed_in("juma")
    bee = teacher.call("bees/mine")[0]["id"]

    def hand_in(*verdicts):
        answer = judge.call("judging/answer", id=bee)
        pairs = zip(answer["writers"], verdicts, strict=True)
        marks = [{"student_id": it["student_id"], "verdict": verdict} for it, verdict in pairs]
        judge.call("judging/record", id=bee, word_id=answer["word_id"], marks=marks)

    def call_first_group():
        due = teacher.call("desk/plan", id=bee)["queue"][0]
        ids = [it["student_id"] for it in due["writers"]]
        teacher.call("desk/call_to_board", id=bee, student_ids=ids, round=due["round"])

    assert teacher.call("desk/plan", id=bee)["group_size"] == 1
    hand_in("right")
    teacher.call("desk/set_group_size", id=bee, size={"was": 1, "now": 4})
    call_first_group()
    hand_in("right", "right", "right")
    teacher.call("desk/begin_round", id=bee, round=2)
    call_first_group()
    hand_in("wrong", "wrong", "right", "wrong")
    dalia = teacher.call("board/now", id=bee)["entrants"][3]
    teacher.call("desk/name_champion", id=bee, student_id=dalia["id"])

    attempts = judge.call("board/history", id=bee)["attempts"]
    results = " ".join(it["name"][0] + it["word"]["characters"] + "-+"[it["is_right"]] for it in attempts)
    assert results == "a一- b二+ c三+ d三+ e三+ b四- c四- d四+ e四-", results

    try:
        teacher.call("desk/set_group_size", id=bee, size={"was": 4, "now": 5})
    except AssertionError as refusal:
        assert "This bee is over." in str(refusal), refusal
    else:
        raise AssertionError("the size of a finished bee was changed")
    next_bee = teacher.call("students/rematch", id=bee, title="Term 2")
    assert teacher.call("desk/plan", id=next_bee)["group_size"] == 4


unpack("before_groups.tar.gz")
with serving():
    play()

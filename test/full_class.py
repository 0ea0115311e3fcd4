#!/usr/bin/env python3
"""Plays bees of 60 contestants and 500 words on the built server, one at a time and all at once."""
import re
import time
from concurrent.futures import ThreadPoolExecutor

from built_server import PASSWORD, Person, serving, signed_in, wait_for

CLASS_SIZE, WORD_COUNT, ROUNDS = 60, 500, 8

# Everyone has a namesake, and a name of the greatest length.
NAMES = [f"student{n // 2:02}".ljust(100, "é") for n in range(CLASS_SIZE)]
NUMBERED = [f"{name} ({n % 2 + 1})" for n, name in enumerate(NAMES)]


def mailed_codes():
    with open("server.log") as log:
        return re.findall(r"mail: +(\w{4}-\w{4}-\w{4})\n", log.read())


def join(login, name):
    student, earlier = Person(), len(mailed_codes())
    details = {"name": name, "email": f"{login}@example.com", "password": PASSWORD}
    student.call("account/join", **details)
    student.call("account/join", **details, code=wait_for(lambda: mailed_codes()[earlier:])[0])
    return student


def set_up(teacher):
    bee = teacher.call("bees/create", title="The whole year")
    others = teacher.call("students/roster", id=bee)["others"]
    judge_id, *student_ids = [it["id"] for it in sorted(others, key=lambda it: it["email"])]
    teacher.call("students/enter", id=bee, student_ids=student_ids)
    teacher.call("students/make_judge", id=bee, student_id=judge_id)
    lines = [f"{chr(0x4E00 + n)}, zi4, {'m' * 100}" for n in range(WORD_COUNT)]
    teacher.call("words/paste", id=bee, pasted="\n".join(lines))
    return bee, student_ids


def read_queue(teacher, judge, bee, is_right):
    for due in teacher.call("desk/plan", id=bee)["queue"]:
        ids = [writer["student_id"] for writer in due["writers"]]
        teacher.call("desk/call_to_board", id=bee, student_ids=ids, round=due["round"])
        answer = judge.call("judging/answer", id=bee)
        assert answer["word"] == due["word"]
        marks = [{"student_id": it, "verdict": "right" if is_right(it) else "wrong"} for it in ids]
        judge.call("judging/record", id=bee, word_id=answer["word_id"], marks=marks)


def play(teacher, judge, students, group_size):
    bee, ids = set_up(teacher)
    teacher.call("desk/set_group_size", id=bee, size={"was": 1, "now": group_size})

    # All but two miss their first word, and win an appeal as late as they can.
    for number in range(1, ROUNDS):
        teacher.call("desk/begin_round", id=bee, round=number)
        read_queue(teacher, judge, bee, lambda student_id: student_id in ids[:2])
    for index in range(2, CLASS_SIZE):
        students[index].call("appeals/file", id=bee, turn_index=index, ground="other", note="n" * 300)
        teacher.call("appeals/decide", id=bee, turn_index=index, is_upheld=True, reply="")
    read_queue(teacher, judge, bee, lambda _: True)

    teacher.call("desk/begin_round", id=bee, round=ROUNDS)
    read_queue(teacher, judge, bee, lambda student_id: student_id == ids[-1])
    teacher.call("desk/name_champion", id=bee, student_id=ids[-1])

    began = time.monotonic()
    with ThreadPoolExecutor(CLASS_SIZE) as phones:
        boards = list(phones.map(lambda student: student.call("board/now", id=bee), students))
    print(f"The whole class read the board in {time.monotonic() - began:.2f} s.")
    assert all(board["champions"] == [NUMBERED[-1]] for board in boards)
    assert len(judge.call("board/history", id=bee)["attempts"]) == CLASS_SIZE * ROUNDS


def share_among_all(teacher, judge):
    bee, ids = set_up(teacher)
    teacher.call("desk/set_group_size", id=bee, size={"was": 1, "now": CLASS_SIZE})
    for number in range(1, ROUNDS + 1):
        teacher.call("desk/begin_round", id=bee, round=number)
        read_queue(teacher, judge, bee, lambda _: True)
    teacher.call("desk/share_title", id=bee, student_ids=ids)
    assert judge.call("board/now", id=bee)["champions"] == NUMBERED


with serving(ADMIN_EMAIL="li@example.com", ADMIN_PASSWORD=PASSWORD):
    teacher = signed_in("li")
    judge = join("judge", "judge")
    students = [join(f"student{n:02}", name) for n, name in enumerate(NAMES)]
    for group_size in (1, CLASS_SIZE):
        play(teacher, judge, students, group_size)
    share_among_all(teacher, judge)

#!/usr/bin/env python3
"""Puts the largest interview that's allowed through the built server, and reads its figures back."""
import re
import time

from built_server import PASSWORD, Person, joined_class, running, signed_in, wait_for

QUESTIONS = 300
WORDS = 4_000  # Each is four letters and a space, which makes the longest answer.


def joined_student():
    student = Person()
    account = dict(name="Ann", email="ann@example.com", password=PASSWORD)
    student.call("account/join", **account)
    mail = wait_for(lambda: re.search(r"mail: +(\w{4}-\w{4}-\w{4})", printed()))
    student.call("account/join", **account, code=mail[1])
    return student


def printed():
    with open("server.log") as log:
        return log.read()


def type_up(student, class_id):
    details = {"title": "The longest", "held_on": "2020-01-01"}
    interview_id = student.call("interviews/start", class_id=class_id, details=details)
    pair = {"question": "?" * 1_000, "answer": "באבע " * WORDS}
    for _ in range(QUESTIONS // 30):
        student.call("transcript/add_several", id=interview_id, said=[pair] * 30)
    return interview_id


def timed(person, export, **arguments):
    start = time.monotonic()
    result = person.call(export, **arguments)
    print(f"{export} took {time.monotonic() - start:.2f} s")
    return result


def check():
    instructor = signed_in("admin")
    student = joined_student()
    class_id = joined_class(instructor, student)
    interview_id = type_up(student, class_id)

    decision = {"verdict": "ended", "comment": "ש" * 500}
    for exchange in student.call("transcript/exchanges", id=interview_id)[1:]:
        ruled = dict(id=interview_id, question_id=exchange["id"], revision=0)
        instructor.call("rulings/rule", **ruled, change={"was": None, "now": decision})
    timed(instructor, "rulings/rule", **ruled, change={"was": decision, "now": decision})

    exchanges = timed(student, "transcript/exchanges", id=interview_id)
    assert [exchange["words"] for exchange in exchanges] == [WORDS] * QUESTIONS
    timed(student, "transcript/move", id=interview_id, question_id=exchanges[0]["id"])
    change = {"was": exchanges[9]["pair"], "now": exchanges[9]["pair"] | {"question": "!" * 1_000}}
    timed(student, "transcript/correct", id=interview_id, question_id=exchanges[9]["id"], change=change)
    [summary] = timed(instructor, "assignments/in_class", class_id=class_id)
    assert [measure["words"] for measure in summary["measures"]] == [WORDS] * QUESTIONS

    # The reordering parted the first two questions, and the correction touched two rulings.
    assert summary["lapsed_count"] == 3
    assert sum("ruled" in measure for measure in summary["measures"]) == QUESTIONS - 1 - 3
    timed(instructor, "rulings/withdraw", id=interview_id, question_id=ruled["question_id"], seen=decision)

    exchanges = student.call("transcript/exchanges", id=interview_id)
    timed(student, "interviews/move", id=interview_id, class_id=joined_class(instructor, student))
    assert instructor.call("assignments/in_class", class_id=class_id) == []
    assert instructor.call("transcript/exchanges", id=interview_id) == exchanges

    seen = {"id": interview_id, "title": "The longest", "question_count": QUESTIONS}
    timed(student, "interviews/delete", seen=seen)
    assert student.call("interviews/mine") == []


with running():
    check()

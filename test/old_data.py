#!/usr/bin/env python3
"""Starts the built server on data that an earlier release saved, some of which would be refused now.

The release whose last saved types are saved/0002 wrote old_data.tar.gz. The admin teaches Ann, Bo
and Cy. Ann has 21 interviews with Cy, and Bo labeled the last before he was disabled.
"""
from built_server import joined_class, refusal, running, signed_in, unpack

SAID = [
    {"question": "Where?", "answer": "\u200f"},
    {"question": "\u200f", "answer": "We left--all of us--in May"},
    {"question": "ווען?", "answer": "נעכטן"},
]
LABELS = [{"classmate": "open"}, {}, {"classmate": "open", "instructor": "leading"}]


def check_nothing_is_lost(ann, instructor):
    interviews = ann.call("interviews/mine")
    assert [it["details"]["title"] for it in interviews] == [f"Interview {n}" for n in range(21, 0, -1)]
    last = interviews[0]
    assert (last["narrator"], last["labeler"], last["is_handed_in"]) == ("Cy", "Bo", True)

    exchanges = instructor.call("transcript/exchanges", id=last["id"])
    assert [it["pair"] for it in exchanges] == SAID
    assert [it["labels"] for it in exchanges] == LABELS
    assert [it["words"] for it in exchanges] == [0, 7, 1]
    assert last["reworded_count"] == 0

    students = instructor.call("classes/overview", id=last["class_id"])["students"]
    assert [it["name"] for it in students if it["is_disabled"]] == ["Bo"]


def change_it(ann):
    last = ann.call("interviews/mine")[0]
    assert "up to 20" in refusal(ann, "interviews/start", class_id=last["class_id"], details=last["details"])

    ids = [it["id"] for it in ann.call("transcript/exchanges", id=last["id"])]
    for at, typed in [(0, {"answer": "In Vilne."}), (2, {"question": "ווען אַזוי?"})]:
        change = {"was": SAID[at], "now": SAID[at] | typed}
        ann.call("transcript/correct", id=last["id"], question_id=ids[at], change=change)
    ann.call("transcript/remove", id=last["id"], question_id=ids[1], seen=SAID[1])


def check_the_changes(ann):
    exchanges = ann.call("transcript/exchanges", id=ann.call("interviews/mine")[0]["id"])
    assert [(it["words"], it["labels"], it["lost_instructor_label"]) for it in exchanges] == [
        (2, {"classmate": "open"}, False),
        (1, {}, True),
    ]


def move_one(ann, instructor):
    last = ann.call("interviews/mine")[0]
    other = joined_class(instructor, ann)
    ann.call("interviews/move", id=last["id"], class_id=other)
    [moved] = instructor.call("assignments/in_class", class_id=other)
    assert (moved["details"], moved["measures"]) == (last["details"], last["measures"])
    assert "up to 20" in refusal(ann, "interviews/move", id=last["id"], class_id=last["class_id"])


unpack("old_data.tar.gz")
with running():
    check_nothing_is_lost(signed_in("ann"), signed_in("admin"))
    change_it(signed_in("ann"))
with running():
    check_the_changes(signed_in("ann"))
    move_one(signed_in("ann"), signed_in("admin"))

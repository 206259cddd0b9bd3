#!/usr/bin/env python3
"""Starts the built server on data from the last release that had no story length and no rulings.

The release whose last saved types are saved/0004 wrote before_rulings.tar.gz. The admin teaches
Ann, who has one interview, with answers of 80 and 2 words. Her name and both titles are U+200F.
"""
from built_server import refusal, running, signed_in, unpack

BLANK = "\u200f"
DECISION = {"verdict": "not_ended", "comment": "Only checking a date"}


def rulings(ann):
    exchanges = ann.call("transcript/exchanges", id=ann.call("interviews/mine")[0]["id"])
    return [it.get("ruling") for it in exchanges]


def check_it_opens(ann, instructor):
    [interview] = ann.call("interviews/mine")
    assert (interview["details"]["title"], interview["class_title"], interview["interviewer"]) == (BLANK,) * 3
    assert (interview["story_length"], interview["lapsed_count"]) == (40, 0)
    assert interview["measures"] == [{"words": 80}, {"words": 2}]
    assert rulings(ann) == [None, None]
    assert instructor.call("classes/overview", id=interview["class_id"])["story_length"] == 40


def change_it(ann, instructor):
    [interview] = ann.call("interviews/mine")
    id, class_id = interview["id"], interview["class_id"]
    assert "Enter a title" in refusal(ann, "interviews/start", class_id=class_id, details=interview["details"])

    # The blank titles stop no change that leaves them alone.
    ann.call("assignments/hand_in", id=id)
    instructor.call("classes/set_story_length", id=class_id, change={"was": 40, "now": 30})

    first, second = ann.call("transcript/exchanges", id=id)
    instructor.call("rulings/rule", id=id, question_id=second["id"], revision=0, change={"was": None, "now": DECISION})
    assert rulings(ann) == [None, {"decision": DECISION, "has_lapsed": False}]
    change = {"was": first["pair"], "now": first["pair"] | {"question": "And after that?"}}
    ann.call("transcript/correct", id=id, question_id=first["id"], change=change)


def check_the_changes(ann):
    assert ann.call("interviews/mine")[0]["story_length"] == 30
    assert rulings(ann) == [None, {"decision": DECISION, "has_lapsed": True}]


unpack("before_rulings.tar.gz")
with running():
    check_it_opens(signed_in("ann"), signed_in("admin"))
    change_it(signed_in("ann"), signed_in("admin"))
with running():
    check_the_changes(signed_in("ann"))

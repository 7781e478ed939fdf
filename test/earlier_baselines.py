#!/usr/bin/env python3
"""Starts on data that commit 193d5a0 saved, before a safeguard could be handed over.

Ann leads, and has accepted F1. Eve's S1.1 has passed, and Max's S1.2 failed between B1 and B2. The
archive also has the three worksheets as that release wrote them.
"""
import csv
import pathlib

from served import server, signed_in, unpack

unpack("earlier_baselines.tar.gz")

with server(DATA_THERE="1"):
    ann, eve, max_ = (signed_in(f"{name}@example.com") for name in ["ann", "eve", "max"])
    [listed] = ann.call("reviews/mine")
    review = dict(review_id=listed["review"]["id"])

    def is_as_written(name, path):
        sheet = ann.get_bytes(f"/worksheets/{review['review_id']}{path}")
        return sheet == pathlib.Path(f"{name}.csv").read_bytes()

    def safeguards(person):
        return person.call("register/dossier", **review, number=1)["safeguards"]

    def may_edit(person):
        return ["revise" in it["allowed"] for it in safeguards(person)]

    # Today's worksheet has since gained a last column, and the baselines' haven't.
    headings, *rows = csv.reader(pathlib.Path("today.csv").read_text("utf-8-sig").splitlines())
    today = list(csv.reader(ann.get(f"/worksheets/{review['review_id']}").splitlines()))
    assert today == [headings + ["Reason for retiring"]] + [row + [""] for row in rows]
    assert is_as_written("B1", "/1") and is_as_written("B2", "/2")
    signed = ann.call("baselines/failure", **review, number=1, failure=1)["dossier"]["safeguards"]
    for shown in [safeguards(ann), signed]:
        people = [(it["author"]["email"], it["engineer"]["email"]) for it in shown]
        assert people == [("eve@example.com",) * 2, ("max@example.com",) * 2]
    assert (may_edit(eve), may_edit(max_)) == ([True, False], [False, True])

    ids = {it["name"]: it["id"] for it in ann.call("team/roster", **review)["team"]}
    clamp = safeguards(ann)[0]
    seen = dict(safeguard=clamp["id"], seen=clamp["revisions"])
    ann.call("safeguards/hand_over", **review, **seen, engineer_id=ids["Max"])

with server(DATA_THERE="1"):
    assert (may_edit(eve), may_edit(max_)) == ([False, False], [True, True])
    assert is_as_written("B1", "/1") and is_as_written("B2", "/2")

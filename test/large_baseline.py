#!/usr/bin/env python3
"""Signs a large review whose texts are as long as they may be, and reads it back after a restart."""
import csv

from served import PASSWORD, recruit, server, signed_in

COUNT = 500
NAME, LONG = "🩺" * 120, "🩺" * 2000  # Each of these characters takes four bytes.

with server(ADMIN_EMAIL="ann@example.com", ADMIN_PASSWORD=PASSWORD, SMTP="log"):
    ann = signed_in("ann@example.com")
    review_id = ann.call("reviews/start", details=dict(product=NAME, scope=LONG, limit=9))
    review = dict(review_id=review_id)
    quinn, _ = recruit(ann, review_id, "Quinn", "quinn@example.com", reviewer=True, approver=True)

    wording = dict(title=NAME, component="", cause=LONG, harm=LONG)
    rating = dict(was=None, now=dict(seriousness=5, likelihood=4, reason=LONG))
    seen = dict(change_count=2, limit_revision=1)
    for _ in range(COUNT):
        failure = dict(review, number=ann.call("failures/add", **review, details=wording))
        quinn.call("ratings/rate", **failure, revision=1, change=rating)
        assert ann.refusal("acceptances/accept", **failure, seen=seen, reason=LONG + "!") == 400
        ann.call("acceptances/accept", **failure, seen=seen, reason=LONG)

    assert ann.refusal("sign_off/ask", **review, name=NAME + "!") == 400
    ann.call("sign_off/ask", **review, name=NAME)
    gate = quinn.call("sign_off/gate", **review)
    assert len(gate["briefing"]["accepted"]) == COUNT
    assert quinn.call("approval/sign", **review, seen=gate["request"]["id"]) == 1
    signed = quinn.get(f"/worksheets/{review_id}/1")
    rows = list(csv.DictReader(signed.splitlines()))
    assert [(row["Reason for acceptance"], row["Baseline"]) for row in rows] == [
        (LONG, f"B1 {NAME}")
    ] * COUNT

    settings = dict(product=NAME, scope=LONG, limit=9)
    ann.call("reviews/update", **review, change=dict(was=settings, now=settings | dict(limit=10)))

with server(DATA_THERE="1"):
    assert quinn.get(f"/worksheets/{review_id}/1") == signed
    assert len(quinn.call("comparison/with_today", **review, number=1)["differences"]) == COUNT

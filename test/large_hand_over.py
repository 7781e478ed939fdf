#!/usr/bin/env python3
"""Hands over many safeguards whose texts are as long as they may be, and signs the result."""
import csv

from served import PASSWORD, recruit, server, signed_in

COUNT = 300
NAME, TITLE, LONG = "🩺" * 100, "🩺" * 120, "🩺" * 2000  # Each of these takes four bytes.

with server(ADMIN_EMAIL="ann@example.com", ADMIN_PASSWORD=PASSWORD, SMTP="log"):
    ann = signed_in("ann@example.com")
    review_id = ann.call("reviews/start", details=dict(product="Pump", scope="", limit=9))
    review = dict(review_id=review_id)

    eve, _ = recruit(ann, review_id, NAME, "eve@example.com", engineer=True)
    _, max_id = recruit(ann, review_id, NAME, "max@example.com", engineer=True)
    quinn, _ = recruit(ann, review_id, NAME, "quinn@example.com", reviewer=True, approver=True)
    eve.call("failures/add", **review, details=dict(title=TITLE, component="", cause="", harm=""))
    rating = dict(was=None, now=dict(seriousness=5, likelihood=4, reason=""))
    quinn.call("ratings/rate", **review, number=1, revision=1, change=rating)
    grounds = dict(change_count=2, limit_revision=1)
    ann.call("acceptances/accept", **review, number=1, seen=grounds, reason=LONG)

    details = dict(title=TITLE, design=LONG, test_plan=LONG, likelihood=2)
    seen = dict(failure=1, safeguard=1)
    for _ in range(COUNT):
        proposed = eve.call("safeguards/propose", **review, failure=1, details=details)
        ann.call("safeguards/hand_over", **review, safeguard=proposed, seen=seen, engineer_id=max_id)

    [latest, *_] = ann.call("history/of_failure", **review, number=1)
    engineers = f"from {NAME} (eve@example.com) to {NAME} (max@example.com)"
    assert latest["event"]["summary"] == f"handed S1.{COUNT} over {engineers}"

    ann.call("sign_off/ask", **review, name="Freeze")
    quinn.call("approval/sign", **review, seen=quinn.call("sign_off/gate", **review)["request"]["id"])
    rows = csv.DictReader(ann.get(f"/worksheets/{review_id}/1").splitlines())
    assert [(row["Standing"], row["Engineer"], row["Engineer's email"]) for row in rows] == [
        ("Accepted", NAME, "max@example.com")
    ] * COUNT

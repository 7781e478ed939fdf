#!/usr/bin/env python3
"""Signs many failures that were reworded after they were rated, or retired at the greatest length."""
import csv

from served import PASSWORD, recruit, server, signed_in

COUNT = 500
TITLE, LONG = "🩺" * 120, "🩺" * 2000  # Each of these characters takes four bytes.

with server(ADMIN_EMAIL="ann@example.com", ADMIN_PASSWORD=PASSWORD, SMTP="log"):
    ann = signed_in("ann@example.com")
    review_id = ann.call("reviews/start", details=dict(product="Pump", scope="", limit=9))
    review = dict(review_id=review_id)
    rosa, _ = recruit(ann, review_id, "Rosa", "rosa@example.com", reviewer=True, approver=True)
    quinn, _ = recruit(ann, review_id, "Quinn", "quinn@example.com", reviewer=True, approver=True)

    def rating(seriousness, likelihood):
        return dict(was=None, now=dict(seriousness=seriousness, likelihood=likelihood, reason=LONG))

    was, now = (dict(title=it, component="", cause=LONG, harm=LONG) for it in ["Glare", TITLE])
    for _ in range(COUNT):
        failure = dict(review, number=ann.call("failures/add", **review, details=was))
        rosa.call("ratings/rate", **failure, revision=1, change=rating(3, 3))
        ann.call("failures/reword", **failure, change=dict(was=was, now=now))
        quinn.call("ratings/rate", **failure, revision=2, change=rating(2, 1))
        if failure["number"] % 2 == 0:
            ann.call("failures/retire", **failure, change_count=4, reason=LONG)

    ann.call("sign_off/ask", **review, name="Freeze")
    gate = quinn.call("sign_off/gate", **review)
    outdated = gate["briefing"]["outdated"]
    numbers = [it["number"] for it in outdated]
    assert numbers == list(range(1, COUNT, 2))
    assert all(it["current_risk"]["seriousness"] == 2 for it in outdated)

    signing = dict(review, seen=gate["request"]["id"])
    assert quinn.refusal("approval/sign", **signing, shown_outdated=numbers[:-1]) == 400
    assert quinn.call("approval/sign", **signing, shown_outdated=numbers) == 1
    for path in ["", "/1"]:
        rows = csv.DictReader(quinn.get(f"/worksheets/{review_id}{path}").splitlines())
        assert [row["Reason for retiring"] for row in rows] == ["", LONG] * (COUNT // 2)
    assert quinn.call("comparison/with_today", **review, number=1)["differences"] == []

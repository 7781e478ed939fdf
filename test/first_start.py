#!/usr/bin/env python3
"""Follows README.md's example, from an empty server to a rating, a promise and a pass."""
import csv

from served import PASSWORD, Client, admit, invited, server, signed_in

with server(ADMIN_EMAIL="you@example.com", ADMIN_PASSWORD=PASSWORD, SMTP="log"):
    stranger = dict(name="Mal", email="mal@example.com", password=PASSWORD, code=None)
    assert Client().refusal("account/join", **stranger) == 403

    admin = signed_in("you@example.com")
    ann, vera = invited(admin, "Ann", "ann@example.com"), invited(admin, "Vera", "vera@example.com")
    review_id = ann.call("reviews/start", details=dict(product="Infusion pump", scope="", limit=9))
    review = dict(review_id=review_id)
    [seat] = ann.call("team/roster", **review)["team"]
    change = dict(was=seat["duties"], now=seat["duties"] | dict(reviewer=True, engineer=True))
    ann.call("team/set_duties", **review, person_id=seat["id"], change=change)
    admit(ann, review_id, vera, verifier=True)
    assert vera.call("reviews/one", **review)["details"]["product"] == "Infusion pump"

    def proven_and_promised():
        [row] = csv.DictReader(vera.get(f"/worksheets/{review_id}").splitlines())
        return row["Proven score"], row["Promised score"]

    ann.call("failures/add", **review, details=dict(title="Free flow"))
    assert proven_and_promised() == ("", "")

    rating = dict(was=None, now=dict(seriousness=5, likelihood=4, reason=""))
    ann.call("ratings/rate", **review, number=1, revision=1, change=rating)
    assert proven_and_promised() == ("20", "20")

    clamp = dict(title="Spring clamp", test_plan="Open the door 500 times", likelihood=1)
    proposed = ann.call("safeguards/propose", **review, failure=1, details=clamp)
    assert proven_and_promised() == ("20", "5")

    result = dict(seen=dict(failure=1, safeguard=1), outcome="passed", evidence="No flow")
    vera.call("verification/record", **review, safeguard=proposed, **result)
    assert proven_and_promised() == ("5", "5")

#!/usr/bin/env python3
"""Follows README.md from an empty server to a first admin and two invited colleagues."""
from served import PASSWORD, Client, invited, server, signed_in

with server(ADMIN_EMAIL="you@example.com", ADMIN_PASSWORD=PASSWORD, SMTP="log"):
    stranger = dict(name="Mal", email="mal@example.com", password=PASSWORD, code=None)
    assert Client().refusal("account/join", **stranger) == 403

    admin = signed_in("you@example.com")
    ann, vera = invited(admin, "Ann", "ann@example.com"), invited(admin, "Vera", "vera@example.com")
    review_id = ann.call("reviews/start", details=dict(product="Pump", scope="", limit=9))
    vera.call("team/ask_to_join", review_id=review_id)
    [applicant] = ann.call("team/roster", review_id=review_id)["applicants"]
    duties = dict(lead=False, reviewer=False, engineer=False, verifier=True)
    ann.call("team/admit", review_id=review_id, person_id=applicant["id"], duties=duties)
    assert vera.call("reviews/one", review_id=review_id)["details"]["product"] == "Pump"

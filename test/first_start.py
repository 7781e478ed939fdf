#!/usr/bin/env python3
"""Follows README.md from an empty server to a first admin and two invited colleagues."""
from served import PASSWORD, Client, admit, invited, server, signed_in

with server(ADMIN_EMAIL="you@example.com", ADMIN_PASSWORD=PASSWORD, SMTP="log"):
    stranger = dict(name="Mal", email="mal@example.com", password=PASSWORD, code=None)
    assert Client().refusal("account/join", **stranger) == 403

    admin = signed_in("you@example.com")
    ann, vera = invited(admin, "Ann", "ann@example.com"), invited(admin, "Vera", "vera@example.com")
    review_id = ann.call("reviews/start", details=dict(product="Pump", scope="", limit=9))
    admit(ann, review_id, vera, verifier=True)
    assert vera.call("reviews/one", review_id=review_id)["details"]["product"] == "Pump"

#!/usr/bin/env python3
"""Starts on data that commit bdc7a50 saved, when everyone made their own account.

Ann leads "Pump" and is its engineer, and Raj is its reviewer. It had two verifiers named Vera. The
one at ann2@example.com passed S1.1, and was then removed. F2 was reworded after it was rated.
"""
import csv

from served import server, signed_in, unpack

unpack("earlier_data.tar.gz")

with server(DATA_THERE="1"):
    raj = signed_in("raj@example.com")
    [listed] = raj.call("reviews/mine")
    review_id = listed["review"]["id"]
    rows = list(csv.DictReader(raj.get(f"/worksheets/{review_id}").splitlines()))

    def column(heading):
        return [row[heading] for row in rows]

    assert column("No.") == ["F1", "F1", "F2", "F3"]
    assert column("Panel's score") == ["20", "20", "2", ""]
    assert column("Proven score") == ["10", "10", "2", ""]
    assert column("Promised score") == ["5", "5", "2", ""]
    assert column("Ratings for earlier wording") == ["0", "0", "1", ""]
    assert column("Engineer's email") == ["ann@example.com", "ann@example.com", "", ""]
    assert column("Verifier") == ["Vera", "", "", ""]
    assert column("Verifier's email") == ["ann2@example.com", "", "", ""]

    dossier = raj.call("register/dossier", review_id=review_id, number=1)
    double = {"name": "Vera", "email": "ann2@example.com"}
    assert dossier["ratings"][0]["reviewer"]["email"] == "raj@example.com"
    assert dossier["safeguards"][0]["last_test"]["verifier"] == double
    assert raj.call("history/of_failure", review_id=review_id, number=1)[0]["author"] == double

    team = raj.call("team/roster", review_id=review_id)["team"]
    duties = [(it["name"], [duty for duty, held in it["duties"].items() if held]) for it in team]
    assert duties == [("Ann", ["lead", "engineer"]), ("Raj", ["reviewer"]), ("Vera", ["verifier"])]
    assert column("Standing") == ["Over limit", "Over limit", "Within limit", "Not rated"]
    assert column("Accepted by") == ["", "", "", ""] and "acceptance" not in dossier
    assert raj.call("baselines/list", review_id=review_id) == []
    gate = raj.call("sign_off/gate", review_id=review_id)
    obstacles = [it["obstacles"] for it in gate["readiness"]["blockers"]]
    assert "request" not in gate and obstacles == [["over_limit"], ["outdated"], ["unrated"]]

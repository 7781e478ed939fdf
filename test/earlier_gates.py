#!/usr/bin/env python3
"""Starts on data that commit 6b6f40c saved, with things that can no longer be made.

Ann leads three reviews. In each, F1 is rated 5 × 4 and accepted, and Vera has passed Eve's S1.1,
which promises 2. The archive also has each B1's worksheet as that release wrote it.
- Pump: S1.1 was handed to Vera, F2 was retired, and Quinn signed B1.
- Monitor: F2 was rated 2 × 4, and Quinn signed B1.
- Syringe: S1.1 was handed to Vera, and a request is open. Rosa rated F2 1 × 1, and once it had been
  reworded, Raj rated it 2 × 2.
A second Vera, whose address has a Cyrillic letter, verifies for Pump and has asked to join Monitor.
"""
import contextlib
import csv
import html
import pathlib
import re

from served import server, signed_in, unpack


class Review:
    def __init__(self, product):
        self.ann = signed_in("ann@example.com")
        reviews = [it["review"] for it in self.ann.call("reviews/mine")]
        [self.id] = [it["id"] for it in reviews if it["details"]["product"] == product]
        self.signed_sheet = pathlib.Path(f"{product}.csv")

    def call(self, export, /, by=None, **arguments):
        return (by or self.ann).call(export, review_id=self.id, **arguments)

    def may_ask(self):
        refusal = self.ann.refusal("sign_off/ask", review_id=self.id, name="Pilot build")
        return {None: True, 400: False}[refusal]

    def screen(self, path):
        """Returns the words in the main part of a screen, as the server draws it."""
        main = re.search(r"(?s)<main.*</main>", self.ann.get(f"/reviews/{self.id}{path}"))[0]
        return " ".join(html.unescape(re.sub(r"<[^>]*>", " ", main)).split())

    def dossier(self, number):
        return self.call("register/dossier", number=number)

    def clamp_as_seen(self):
        [clamp] = self.dossier(1)["safeguards"]
        return dict(safeguard=clamp["id"], seen=clamp["revisions"])

    def record_pass(self, email):
        result = dict(outcome="passed", evidence="Report 8")
        self.call("verification/record", by=signed_in(email), **self.clamp_as_seen(), **result)

    def is_b1_as_written(self):
        return self.ann.get_bytes(f"/worksheets/{self.id}/1") == self.signed_sheet.read_bytes()


@contextlib.contextmanager
def upgraded(product):
    unpack("earlier_gates.tar.gz")
    with server(DATA_THERE="1"):
        yield Review(product)


# A safeguard that's with whoever passed it keeps its scores, and holds up a request until it's not.
for remedy in ["hand it over", "have it tested", "retire its failure"]:
    with upgraded("Pump") as pump:
        summary = pump.dossier(1)["summary"]
        assert summary["is_accepted"] and summary["safeguards"] == ["verified"]
        assert (summary["risk"]["seriousness"], summary["risk"]["proven_likelihood"]) == (5, 2)
        assert not pump.may_ask()
        why = "F1 Free flow One of its safeguards is now with the person who passed it."
        assert why in pump.screen("/baselines")

        if remedy == "hand it over":
            [max_] = [it for it in pump.call("team/roster")["team"] if it["name"] == "Max"]
            pump.call("safeguards/hand_over", **pump.clamp_as_seen(), engineer_id=max_["id"])
        elif remedy == "have it tested":
            pump.record_pass("val@example.com")
        else:
            seen = [dict(number=n, change_count=pump.dossier(n)["change_count"]) for n in [1, 2]]
            pump.call("failures/retire", **seen[0], reason="Designed out")
            pump.call("failures/restore", **seen[1])
            grounds = dict(change_count=pump.dossier(2)["change_count"], limit_revision=1)
            pump.call("acceptances/accept", number=2, seen=grounds, reason="Worth it")
        assert pump.may_ask() and pump.is_b1_as_written()

# It holds up only a new request, so one that was already open can be signed, once its approver has
# been shown the ratings for earlier wording.
with upgraded("Syringe") as syringe:
    assert not syringe.may_ask()
    assert "F2 Air in the line 1 of 2 ratings is for earlier wording" in syringe.screen("/baselines")
    quinn, seen = signed_in("quinn@example.com"), syringe.call("sign_off/gate")["request"]["id"]
    assert quinn.refusal("approval/sign", review_id=syringe.id, seen=seen) == 400
    assert syringe.call("approval/sign", by=quinn, seen=seen, shown_outdated=[2]) == 1

# A baseline that was signed back then is compared on seriousness and the panel's score too.
with upgraded("Monitor") as monitor:
    raj = signed_in("raj@example.com")

    def rerate(number, seriousness, likelihood):
        [was] = [it["details"] for it in monitor.dossier(number)["ratings"]]
        change = dict(was=was, now=was | dict(seriousness=seriousness, likelihood=likelihood))
        monitor.call("ratings/rate", by=raj, number=number, revision=1, change=change)

    def comparisons():
        assert monitor.may_ask()
        return [monitor.screen("/baselines"), monitor.screen("/baselines/1/changes")]

    rerate(1, 5, 5)
    rerate(2, 4, 2)
    rows = "F1 Free flow 5 20 → 25 10 10 Accepted F2 Leak 2 → 4 8 8 8 Within limit"
    assert all(rows in it for it in comparisons())
    rerate(1, 5, 4)
    rerate(2, 2, 4)
    assert all("score or standing differs from B1" in it for it in comparisons())
    assert monitor.is_b1_as_written()

# An account with a Cyrillic letter in its address still does its duties, and is marked.
with upgraded("Pump") as pump:
    double, mark = "v\u0435ra@example.com", "Unusual letters in address"
    pump.record_pass(double)
    assert pump.dossier(1)["safeguards"][0]["last_test"]["verifier"]["email"] == double
    for screen in [pump.screen("/team"), Review("Monitor").screen("/team")]:
        assert "vera@example.com" in screen
        assert re.findall(rf"(\S+) {mark}", screen) == [double]

# B1's worksheet gains no column, though today's has it, and so does the next baseline's.
with upgraded("Pump") as pump:
    pump.record_pass("val@example.com")
    assert pump.may_ask()
    seen = pump.call("sign_off/gate")["request"]["id"]
    assert pump.call("approval/sign", by=signed_in("quinn@example.com"), seen=seen) == 2
    assert pump.is_b1_as_written()
    for path in ["", "/2"]:
        rows = csv.DictReader(pump.ann.get(f"/worksheets/{pump.id}{path}").splitlines())
        assert [row["Reason for retiring"] for row in rows] == ["", "Not sold in cold lands"]

# Reviews

## 2027-01-08, at 326acf6
**No bug found.**

### What I tried
I used the built server over HTTP and in Chromium, and scenes for network faults.
- **Scores:** 40 random failures with ties, even panels, passes, failed tests, edits, rewordings, retirements and hand-overs. Both rankings and their places matched a separate calculation.
- **Out-of-date screens:** a hand-over form whose engineer was disabled, or whose safeguard was edited or handed on. Sign, Decline and Revoke while the request or acceptance was replaced. Escape, Back and reload in a filled form, and nine windows at once.
- **Strangers:** an outsider, an applicant, a removed member, an admin and a visitor each tried the review's queries, its main pages, both worksheets and a hand-over. None learned or changed anything.
- **Repeats and races:** a hand-over whose reply was lost, or that was sent late or offline. Two hand-overs, a result and a withdrawal at once, 40 times, with one winner each time. Two admins demoting each other.
- **Restarts:** a kill during hand-overs kept all 963 that had been answered. Worksheets were the same byte for byte after a restart. The server wouldn't start on a journal that was cut in half, or on data that another was using.
- **Odd and large input:** invisible text, formulas, right-to-left names, the longest names on a phone, and numbers out of range. With 10,000 failures each request took under 0.3 s, and Chromium drew the rankings in 9 s (1.5 s for 2,000). A review with 64 MB of text was signed and downloaded.

I didn't try backups, a real mail relay, or data from an earlier release.

### For the owner to decide
I saw each of these. README.md or NOTES.md allows the first six, but each could hurt a team.

1. **An approver is told that no score differs when the panel's score has risen.** F1 is rated 5 × 3, with a verified safeguard that promises 1, and F2 is rated 2 × 4. Sign B1. Rate F1 5 × 5 and F2 4 × 2, and ask again. The request says "No setting, failure wording, score or standing differs from B1. Safeguards aren't compared." Yet the worksheet's "Panel's score" for F1 went from 15 to 25, and F2 went from Minor to Critical. Should seriousness and the panel's score be compared, or the sentence say that they aren't?
2. **A lead can get round "You can't verify your own safeguard".** Ann is lead, engineer and verifier, and has been handed Eve's safeguard. Her pass is refused. She hands it to Max, passes it, and hands it back, with no act by anyone else. Proven risk falls from 20 to 5, and the worksheet names Ann as both engineer and verifier. It takes both of NOTES.md's open questions being answered "may". Should a safeguard be refused to whoever passed it?
3. **A score can fall, and be signed, with no independent test.** A lead and an engineer who also review outvoted the one reviewer, taking 20 to 5. An approver who is also a lead raised the limit to 25, and signed a request that had an unaccepted 25 in it. A second account named "Vera" passed a safeguard, and only its address told it from the first. Should any mix of duties be refused or marked?
4. **Staff with a duty on a team can take its review.** Eve disabled the only lead, took over, removed her, and enabled her again. The history doesn't say who disabled her. Should whoever disables a lead be barred from taking over?
5. **One added space clears a failed test.** The safeguard is "Awaiting test" again, and so back in the promised ranking. Should a change of spacing alone count as an edit?
6. **A safeguard can be left with nobody to verify it.** The only verifier was handed it, edited it and had it handed back. Her result is refused from then on, so the team needs another verifier.
7. **The worksheet isn't quite the record.** It has no reason for retiring a failure, though it has the reason for accepting one. And its guard against formulas alters ordinary text: the line "- wear" in a cause is written as "'- wear", and the title "-20 °C" as "'-20 °C". Is that acceptable in a risk file?

## 2027-01-08, a second look, at 5caa06c
**No bug found.**

### What I tried
I looked where the first review didn't, using the built server over HTTP and in Chromium.
- **Earlier data:** I built the first release (2eaeec3), saved 30 random failures with it, and upgraded. Each failure's history was the same, and the worksheet's values differed only as in item 11. That review could then be signed. Tabs left open from the old release kept their text and saved nothing. The release before hand-overs wouldn't start on data that had one, and did it no harm.
- **Baselines:** after 350 random attempts at a change I signed one, and made 400 more. Its rankings, its totals and all 30 failure screens read as they had before signing. The comparison and both risk maps matched the worksheet. A review with 1,500 failures and 3,000 safeguards was signed 30 times in 3.4 s, and restarted in under a second.
- **Accounts:** inviting an address that's taken, staff inviting an invited admin again, deleting an invitation that had been used, a disabled account's link, and ADMIN_EMAIL set to a member's address. Nobody gained an account or a role. Behind a proxy, another host or origin was refused.
- **Mail:** a relay on this machine that refused, deferred or hung, with restarts in between. The hung and the deferred invitations arrived later, and bad addresses held up no others.
- **Forms:** a session that ended in a filled form, another person signing in on that browser, a server that was down at Save, and repeated presses on a slow network. Going Back to another failure with a form open. Two people editing the same settings or duties, and one rating edited from two places. Nothing was saved twice, in the wrong name or on the wrong failure.
- **Lists:** the register's search, sorting and filters on odd text. The History pages had all of 1,000 failures that were listed 16 at a time, in order, and another review's page link showed nothing of that review.
- **A write that fails:** with the journal's size capped, the save was refused, and all that had been answered was there after a restart.

I couldn't try backups: `stet deploy docker` stopped here, because this toolchain has no usable stet-service-files, so there was no out/backup. I didn't try a relay with TLS or a login.

### For the owner to decide
I saw each of these. None breaks a rule in README.md or NOTES.md, but each could hurt a team. The numbers go on from the first review's.

8. **Ratings of other words can outvote the only rating of today's, and the approver isn't told.** Two reviewers rate "Screen glare" 1 × 1, and then leave the team. It's reworded as "Air in the line", and the one remaining reviewer rates it 5 × 5. It scores 5, is "Within limit", and was signed. Nobody who is on the team can change those two ratings. The worksheet counts them, but the request that the approver reads didn't mention that failure at all. Should the request list each failure that has ratings for earlier wording, or should those stop counting once there's a current one?
9. **Two accounts can show the same name and, to the eye, the same address.** README.md says to go by the address. Over HTTP, an admin invited a second "Vera" at vera@example.com, with a Cyrillic "е" (U+0435) in "vera". Once a lead had let her in, her pass took 20 to 5, and looked just like the real Vera's on the card beside it. Staff could also invite an address with a Cyrillic "а" in "example", and such an invitation is mailed to xn--exmple-4nf.com, which an outsider could own. Should addresses that aren't ASCII be refused or marked?
10. **One account can keep every team from recording a failed test.** README.md warns of this. With STET_MEMORY at 512 MB, one member filled the server in 25 s, from a review of his own. Another team's verifier was then told "This site has no room to save that", so a safeguard that had failed stayed "Verified". Disabling him didn't help, though her result went in after a restart. Should an account have a quota?
11. **After an upgrade, the record can misstate when a test was done.** In the first release, reword F1, propose S1.1, and then pass it. After the upgrade, proven risk goes from 5 to 20, as NOTES.md says. But the worksheet says "tested before its failure was reworded", while the history shows that the test came afterward. Should such a result say that its wording wasn't recorded?
12. **An invitation that can't be delivered looks like one that was.** The relay refused one address with 550, and couldn't take jörg@müller.de. Both invitations succeeded, and both people are listed as invited, like anyone else. Only the server's log says that it gave up. Should People show that?

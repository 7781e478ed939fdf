# Reviews

## 2027-01-08, at 326acf6
**No bug found.**

### What I tried
I used the built server over HTTP and in Chromium, and scenes for network faults.
- **Scores:** 40 random failures with ties, even panels, passes, failed tests, edits, rewordings, retirements and hand-overs. Both rankings and their places matched a separate calculation.
- **Out-of-date screens:** a hand-over form whose engineer was disabled, or whose safeguard was edited or handed on. Sign, Decline and Revoke while the request or acceptance was replaced. Escape, Back and reload in a filled form, and nine windows at once.
- **Strangers:** an outsider, an applicant, a removed member, an admin and a visitor each tried the review's queries, its main pages, both worksheets and a hand-over. None learned or changed anything.
- **Repeats and races:** a hand-over whose reply was lost, or that was sent late or offline. Two hand-overs, a result and a withdrawal at once, 40 times, with one winner each time. Two admins demoting each other.
- **Restarts:** a kill during hand-overs kept all 963 that had been answered. Worksheets were the same byte for byte after a restart. The server wouldn't start on a journal that was cut in half, or on data that another was using.
- **Odd and large input:** invisible text, formulas, right-to-left names, the longest names on a phone, and numbers out of range. With 10,000 failures each request took under 0.3 s, and Chromium drew the rankings in 9 s (1.5 s for 2,000). A review with 64 MB of text was signed and downloaded.

I didn't try backups, a real mail relay, or data from an earlier release.

### For the owner to decide
I saw each of these. README.md or NOTES.md allows the first six, but each could hurt a team.

1. **An approver is told that no score differs when the panel's score has risen.** F1 is rated 5 × 3, with a verified safeguard that promises 1, and F2 is rated 2 × 4. Sign B1. Rate F1 5 × 5 and F2 4 × 2, and ask again. The request says "No setting, failure wording, score or standing differs from B1. Safeguards aren't compared." Yet the worksheet's "Panel's score" for F1 went from 15 to 25, and F2 went from Minor to Critical. Should seriousness and the panel's score be compared, or the sentence say that they aren't?
2. **A lead can get round "You can't verify your own safeguard".** Ann is lead, engineer and verifier, and has been handed Eve's safeguard. Her pass is refused. She hands it to Max, passes it, and hands it back, with no act by anyone else. Proven risk falls from 20 to 5, and the worksheet names Ann as both engineer and verifier. It takes both of NOTES.md's open questions being answered "may". Should a safeguard be refused to whoever passed it?
3. **A score can fall, and be signed, with no independent test.** A lead and an engineer who also review outvoted the one reviewer, taking 20 to 5. An approver who is also a lead raised the limit to 25, and signed a request that had an unaccepted 25 in it. A second account named "Vera" passed a safeguard, and only its address told it from the first. Should any mix of duties be refused or marked?
4. **Staff with a duty on a team can take its review.** Eve disabled the only lead, took over, removed her, and enabled her again. The history doesn't say who disabled her. Should whoever disables a lead be barred from taking over?
5. **One added space clears a failed test.** The safeguard is "Awaiting test" again, and so back in the promised ranking. Should a change of spacing alone count as an edit?
6. **A safeguard can be left with nobody to verify it.** The only verifier was handed it, edited it and had it handed back. Her result is refused from then on, so the team needs another verifier.
7. **The worksheet isn't quite the record.** It has no reason for retiring a failure, though it has the reason for accepting one. And its guard against formulas alters ordinary text: the line "- wear" in a cause is written as "'- wear", and the title "-20 °C" as "'-20 °C". Is that acceptable in a risk file?

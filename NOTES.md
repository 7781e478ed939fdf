# Notes

## Rules that must always hold

### Who may see and do what
Each review is of one product, and has its own team. A person can have any mix of duties on a team, or none.

| Person | May |
|-|-|
| Anyone with an account | Start a review, which they then lead. Ask to join one whose link they have, and see that they're waiting |
| Anyone on the team | See everything in the review and its baselines, apart from who has asked to join |
| Anyone with a duty | List a failure, and reword one that they listed. Take over as lead while every lead's account is disabled |
| A reviewer | Rate a failure, and change their own rating |
| An engineer | Propose a safeguard, and edit or withdraw those that they have now |
| A verifier | Record whether a safeguard's test passed, if they're independent of it, as below |
| An approver | Sign or decline the open request for sign-off, unless they made it or made an acceptance that stands in it |
| A lead | See who has asked to join, choose the team and its duties, change the review's settings, reword, retire or restore any failure, withdraw or hand over any safeguard, accept a risk, revoke any acceptance, and ask for sign-off |
| Staff and admins | Invite people and manage accounts. That gives them no way into a review whose team they aren't on |

- Nobody may do more than this table says. So nobody outside a review's team changes or learns anything that's in it, not even its product's name or who is on it.
- Nobody can create an account uninvited, and nobody is invited at an address that has a character outside ASCII.
- A review always has a lead, though their account may be disabled. Only another lead can relieve one.

### Scores
- A failure's score is the highest seriousness that any reviewer gave it, times a likelihood, so no safeguard ever lowers seriousness. Both scales run from 1 to 5.
- Each reviewer has one rating of a failure. The panel's likelihood is the middle one of those, or of an even number, the higher of the two in the middle.
- Proven risk uses the lowest likelihood among the panel's and those of the verified safeguards. Promised risk also counts those that are waiting for a test, so it's never higher.
- Each ranking has every failure that's rated and isn't retired.
- A rating counts even after its failure is reworded. While any of a failure's ratings is for earlier wording, even a former reviewer's, that failure is marked in both rankings and in the register.

### Safeguards
- A safeguard has to promise a lower likelihood than the panel's, when that promise is made or changed.
- Its latest result decides its status. A pass verifies it only while its failure is worded as it was for the test. After a failed test it counts in neither ranking, until it's edited or passes a new one.
- Editing a safeguard cancels its result. Nothing else removes one, except a newer test.
- Verification is independent, whatever duties anyone has. A verifier records a result in their own name, and never for a safeguard that they have now, proposed or have ever edited. Someone who only had it for a while may. Nor is a safeguard handed to someone whose pass verifies it, though a failed test or a pass of earlier wording is no bar.
- A safeguard's engineer is whoever proposed it, until a lead hands it over. It can go only to a teammate who has the engineer duty, whose account isn't disabled, and who doesn't have it now.
- A hand-over isn't an edit. It keeps the safeguard's number, words, promise, latest result and who first proposed it, and never changes a score or ends an acceptance.
- A withdrawn safeguard counts in neither ranking and takes no more changes, so it can't be brought back.

### Accepted risks
- Only a failure that's over the limit on its proven score can be accepted, only with a reason, and only while no acceptance of it stands.
- Accepting a risk never changes a score or a place in a ranking.
- An acceptance lapses when its failure is reworded or retired, when that failure's seriousness or proven likelihood changes, or when the limit changes. It outlasts its lead's leaving.
- An acceptance that has lapsed or been revoked never stands again, even if what changed is changed back.

### Sign-off and baselines
- A lead can ask for sign-off only while there's a failure that isn't retired. Each such failure needs a rating for its current wording, has to be accepted or within the limit on its proven score, and can't have a safeguard that's verified by the engineer who has it.
- A review has at most one open request. A new one replaces it, and each is answered only once.
- Any change to the settings, a failure, a rating, a safeguard, a result or an acceptance makes the open request lapse for good. That includes a hand-over, and confirming a rating after a rewording. A change to the team doesn't.
- Nobody signs without being shown each failure that isn't retired and has a rating for earlier wording.
- A signed baseline never changes, and is exactly the review that its approver was asked to sign. Its worksheet stays the same, byte for byte, in every later release.

### Out-of-date screens
A decision is refused unless its maker has seen what it rests on, as that is now.

| Decision | What its maker has to have seen |
|-|-|
| Rating a failure | Its wording |
| Testing, editing, withdrawing or handing over a safeguard | The safeguard, with its latest result and hand-over, and its failure's wording |
| Retiring or restoring a failure | All that's been done to it, its ratings and its safeguards |
| Accepting a risk | The same, and the limit |
| Revoking, signing or declining | That very acceptance or request |

### The record
- Ratings, failures and safeguards are never deleted.
- A retired failure, with its ratings and safeguards, takes no changes until it's restored.
- Every change to the team, the settings, a failure, a rating or a safeguard is in the history, with its time and whoever made it. So is accepting, revoking, asking for sign-off, declining and signing. The history is never changed.
- Every rating, safeguard, test result and history entry shows the team the address of the account that made it, even if its owner has left.

## Other rules that a user would notice

### The team
- When someone leaves the team or loses a duty, their ratings, safeguards and test results still count.
- A review's link never stops working, so someone who is declined or removed can ask again. The leads see their address when they ask, and the join screen says that the whole team will once they're in.
- The Team screen marks disabled accounts. An admin can't appoint a lead, so a review's only lead whose account works is urged to name a second.
- A history entry about a teammate gives their address, unless it's from a release that didn't record that.
- A name may have any characters. One that's too long for the sidebar or the top bar is cut short with an ellipsis.

### Failures and ratings
- A failure has no score until a reviewer rates it, and one rating is enough. Until then it takes no safeguard.
- Each review has a highest acceptable score, which is 9 unless a lead chooses another. A failure is over the limit when its proven score is above that.
- A rewording, even of a typo or back to earlier words, asks the failure's reviewers to confirm their ratings. Its passed tests have to be recorded again, and its failed tests stand.
- A failure's screen says how many of its ratings are for earlier wording, as in "2 of 3 ratings are for earlier wording".
- A panel is marked as split when its ratings are two or more levels apart.
- Retiring a failure takes a reason. It then leaves the rankings and the totals, and stays in the register and the worksheet.

### Safeguards
- A safeguard needs a test plan, and a result needs evidence.
- A lead can hand a safeguard to themselves if they're an engineer, and on again or back. While it's verified, the form leaves out its verifier, and says why.
- A safeguard's card says "Proposed by", and adds "Now with" while someone else has it. A hand-over's entry in the history names both engineers, with their addresses.
- While its test has failed, a safeguard is on the to-do list of the engineer who has it.

### Accepted risks
- An accepted failure's standing is "Accepted". It's marked in both rankings, and still counts as over the limit in the totals, which also say how many are accepted. Engineers aren't asked for a new safeguard for it, but its other jobs stay on the to-do lists.
- A failure's screen shows its latest acceptance, with who made it, when and why, and says if it has been revoked or why it lapsed. A lapse has no entry of its own in the history.

### Sign-off and baselines
- The Baselines screen names each failure that stands in the way of a request, and why, and grays out "Ask for sign-off" until none does. It also says if the latest request has lapsed or was declined.
- While a request is open, that screen shows the whole team the limit, each accepted and retired failure with its reason, what changed since the last baseline, and who may sign, or that nobody may. An approver whose account is disabled doesn't count there. The request is on the to-do list of each person who may sign it.
- The request lists the failures that have ratings for earlier wording by number. For each it gives how many those are, its proven score, and the proven score that the current wording's ratings alone would give, marked "Over the limit" if it is. That last score decides nothing. A page that didn't list them all is asked to reload before it can sign.
- Baselines are numbered B1, B2 and so on, in the order in which they were signed. Two can have the same name, or the same contents.
- A baseline shows who asked and who signed, with addresses and times, and the settings, both rankings and every failure as they were. Its screens say "at signing" where the others say "today".
- Comparing a baseline with today shows the settings that differ. Then it shows, by number, each failure that's new or whose wording, seriousness, three scores or standing differ in any part, with the old and new values. A retired failure keeps its scores there. What was changed and then changed back doesn't differ, and an empty comparison says that safeguards aren't compared.

### The worksheet
- "Ratings for earlier wording" follows the scores. Like them, it's blank for an unrated failure, and filled in for a rated one that's retired.
- "Engineer" is whoever has the safeguard. The engineer's and the verifier's addresses each follow that person's name.
- It ends with "Accepted by", an address, "Reason for acceptance" and "Reason for retiring". The first two are blank unless the failure is accepted now, and the last unless it's retired now.
- A baseline's worksheet is that day's, with "Baseline" (as "B1 Design freeze"), "Signed by" (an address) and "Signed at" at the end of each row. One that was signed before "Reason for retiring" was added doesn't have that column.

### Forms
- Saving something without changing it isn't an edit, so it cancels no result and leaves a request open. Any change is one, even adding a space.
- The reason for accepting a risk or declining a request has up to 2,000 characters, and a request's name up to 120. None can be blank.
- Escape asks before it closes a form in which anything has been entered. Cancel doesn't ask.

# Notes

## Open questions about the spec
None.

## Rules that must always hold

### Who may see and do what
Each review is of one product, and has its own team. A person can have several duties on a team, or none.

| Person | May |
|-|-|
| Anyone with an account | Start a review, which they then lead. Ask to join one whose link they have, and see that they're waiting |
| Anyone on the team | See everything in the review, and each of its baselines |
| Anyone with a duty | List a failure, and reword one that they listed. Take over as lead while every lead's account is disabled |
| A reviewer | Rate a failure, and change their own rating |
| An engineer | Propose a safeguard, and edit or withdraw those that they have now |
| A verifier | Record whether the test of someone else's safeguard passed, unless they proposed or edited it |
| An approver | Sign or decline the open request for sign-off, unless they made it or made an acceptance that stands in it |
| A lead | Choose the team and its duties, change the review's settings, reword, retire or restore any failure, withdraw or hand over any safeguard, accept a risk, revoke any acceptance, and ask for sign-off |
| Staff and admins | Invite people and manage accounts. That gives them no way into a review whose team they aren't on |

- Nobody can create an account uninvited. One that its owner created before that rule still works.
- Nobody is invited at an address that has a character outside ASCII. A name may have any.
- Only a lead changes the team, except that a teammate with a duty may make themselves a lead while no lead's account works.
- Nobody outside a review's team learns anything that's in it, not even its product's name or who is on it.

### Scores
- A failure's score is the highest seriousness that any reviewer gave it, times a likelihood. Both scales run from 1 to 5, so a score runs from 1 to 25.
- The panel's likelihood is the middle one of its reviewers', or of an even number, the higher of the two in the middle.
- Proven risk uses the lowest likelihood among the panel's and those of the verified safeguards.
- A promise that nobody has verified never lowers proven risk.
- A safeguard is verified only while its failure is worded as it was for the test.
- Promised risk also counts the safeguards that are waiting for a test. It's never above proven risk.
- A safeguard whose test failed counts in neither ranking, until it's edited or passes a new test. Any edit will do, even adding a space.
- No safeguard ever lowers seriousness.
- Each ranking has every failure that's rated and isn't retired.
- Ratings still count after a rewording. While any of a failure's ratings is for an earlier wording, even a former reviewer's, that failure is marked in both rankings and in the register.

### Safeguards
- A safeguard has to promise a lower likelihood than the panel's, when that promise is made or changed.
- A safeguard's engineer is whoever proposed it, until it's handed over. Only its engineer can edit it.
- Nobody can verify their own safeguard, whatever duties they have.
- Nobody verifies words that they wrote. So whoever proposed or edited a safeguard can never verify it, whoever has it now. Someone who only had it for a while may.
- Only a lead hands a safeguard over, and only to a teammate who has the engineer duty, whose account isn't disabled, and who doesn't have it now.
- Nobody is handed a safeguard that's verified by their own pass. A failed test, or a pass of earlier wording, doesn't count.
- The record always shows who first proposed a safeguard.
- Handing over isn't an edit. It keeps the safeguard's number, words, promise and latest result, and never changes a score or ends an acceptance.
- Editing a safeguard cancels its verification. Nothing else removes a test result, except a newer test.
- A result is recorded only for the safeguard and its failure as the verifier saw them, and only in the verifier's own name.
- A safeguard is edited, withdrawn or handed over only by someone who has seen it as it is, with its latest result, its latest hand-over and its failure's wording.
- A withdrawn safeguard takes no more changes, so it can't be brought back.

### Accepted risks
- Only a failure that's over the limit on its proven score can be accepted, and only with a reason.
- It's accepted only by a lead who has seen all that's been done to it, its ratings, its safeguards and the limit.
- Accepting a risk never changes a score or a place in a ranking.
- An acceptance lapses when its failure is reworded or retired, when that failure's seriousness or proven likelihood changes, or when the limit changes. It outlasts its lead's leaving.
- An acceptance that has lapsed or been revoked never stands again, even if what changed is changed back.

### Sign-off and baselines
- A lead can ask for sign-off only while there's a failure that isn't retired, and each such failure has a rating for its current wording, and is within the limit on its proven score or is accepted.
- No new request rests on a safeguard that's verified by the engineer who has it. Its failure stands in the way, unless that's retired.
- A review has at most one open request. A new one replaces it.
- Any change to the settings, a failure, a rating, a safeguard, a result or an acceptance makes the open request lapse for good. So does a hand-over, since a baseline says who has each safeguard. A change to the team doesn't.
- An approver answers only the request that they saw, and a request is answered only once.
- Nobody signs without being shown each failure that isn't retired and has a rating for earlier wording.
- Every baseline takes two accounts: nobody signs their own request, or a risk that they accepted.
- A signed baseline never changes, and is exactly the review that its approver was asked to sign. Its worksheet stays the same, byte for byte, in every later release.

### The record
- Nobody outside a review's team can change what's in it.
- Every rating, safeguard, test result and history entry shows the team the address of the account that made it, even if its owner has left or it was saved before this rule.
- Each reviewer has one rating of a failure. Nobody else can change it, and nobody can remove it.
- A rating is recorded only for the failure's wording as the reviewer saw it.
- A failure is retired or restored only by a lead who has seen all that's been done to it.
- Failures and safeguards are never deleted.
- A retired failure, with its ratings and safeguards, takes no changes until it's restored.
- Every change to the team, the settings, a failure, a rating or a safeguard is in the history, with its time and the name of whoever made it. So is accepting, revoking, asking for sign-off, declining and signing. The history is never changed.
- A review always has a lead, though their account may be disabled.

## Other rules that a user would notice
- A failure has no score until a reviewer rates it, and one rating is enough. Until then it's in neither ranking, and takes no safeguard.
- A rewording, even of a typo, asks the failure's reviewers to confirm their ratings, and its passed tests have to be recorded again. Its failed tests stand. Going back to earlier words is a rewording too.
- A failure's screen says how many of its ratings are for earlier wording, as in "2 of 3 ratings are for earlier wording". The worksheet has that number after "Promised score", and leaves it blank for an unrated failure.
- The whole team sees each rating and who gave it. A panel is marked as split when its ratings are two or more levels apart.
- Equal scores share a place in a ranking. The more serious failure is shown first, and then the one that was listed first.
- Each review has a highest acceptable score, which is 9 unless a lead chooses another. A failure is over the limit when its proven score is above that.
- A safeguard needs a test plan, and a result needs evidence. A safeguard can be tested again, and its latest result decides.
- A result that was saved before results named their wording is taken to be for its failure's first. So if that failure has ever been reworded, a pass has to be recorded again.
- Saving a safeguard without changing it isn't an edit.
- A lead can hand a safeguard over at any time, to themselves too if they're an engineer, and on again or back. While its test has failed, it's on the to-do list of the engineer who has it.
- While a safeguard is verified, the hand-over form leaves out its verifier, and says why.
- A safeguard that was handed to its own verifier before that was refused keeps its result and its scores. It stops standing in the way once it's handed on, tested by someone else, edited or withdrawn. A request that was already open can still be signed.
- A safeguard's card says "Proposed by", and adds "Now with" while someone else has it. The worksheet's "Engineer" and "Engineer's email" are those of whoever has it. A baseline shows who had it at signing.
- A hand-over's entry in the history names the safeguard and both engineers, with their addresses.
- Escape asks before it closes a form in which anything has been entered. Cancel doesn't ask.
- A signed-in name that's too long for the sidebar or the top bar is cut short with an ellipsis.
- A withdrawn safeguard counts in neither ranking.
- Retiring a failure takes a reason. It then leaves the rankings and the totals. It stays in the register and the spreadsheet.
- An accepted failure's standing is "Accepted". It's marked in both rankings, and still counts as over the limit in the totals, which also say how many are accepted. Engineers aren't asked for a new safeguard for it, but its other jobs stay on the to-do lists.
- A failure's screen shows its latest acceptance, with who made it, when and why, and says if it has been revoked or why it lapsed. A lapse has no entry of its own in the history.
- An acceptance that stands has to be revoked before anyone can make another, and a lead revokes only the one that they saw.
- The worksheet ends with "Accepted by", an address, "Reason for acceptance" and "Reason for retiring". The first two are blank unless the failure is accepted now, and the last unless it's retired now. A baseline that was signed before that last column was added doesn't have it.
- The reason for accepting a risk or declining a request has up to 2,000 characters, and a request's name up to 120. None can be blank.
- The Baselines screen names each failure that stands in the way of a request, and why. It also says if the latest request has lapsed or was declined.
- While a request is open, that screen shows the whole team the limit, each accepted and retired failure with its reason, what changed since the last baseline, and who may sign, or that nobody may. An approver whose account is disabled doesn't count there.
- An open request also lists, by number, each failure that isn't retired and has a rating for earlier wording. It gives how many of its ratings those are, its proven score, and the proven score that the current wording's ratings alone would give, marked "Over the limit" if it is. That last score decides nothing. A page that didn't list them all, such as a tab left open from an earlier release, is asked to reload before it can sign.
- "Ask for sign-off" is grayed out while anything stands in the way.
- An open request is on the to-do list of each person who may sign it.
- Saving something without changing it leaves a request open. Confirming a rating after a rewording is a change.
- Baselines are numbered B1, B2 and so on, in the order in which they were signed. Two can have the same name, or the same contents.
- A baseline shows who asked and who signed, with addresses and times, and the settings, both rankings and every failure as they were. Its worksheet is that day's, with "Baseline" (as "B1 Design freeze"), "Signed by" (an address) and "Signed at" at the end of each row.
- A baseline's screens say "Proven at signing" and "Over the limit of 9 at signing", where the others say "today".
- Comparing a baseline with today shows the settings that differ, and then, by number, each failure that's new or whose wording, seriousness, panel's score, proven score, promised score or standing differs, with the old and new values. What was changed and then changed back doesn't differ. A retired failure keeps its scores there, as it does in the worksheet. An empty comparison says "No setting, failure wording, score or standing differs from B1. Safeguards aren't compared."
- When someone leaves the team or loses a duty, their ratings, safeguards and test results still count.
- One person may hold any mix of duties, even those that lower a score with no test.
- Only another lead can relieve a lead. An admin can't appoint one, so a review's only lead is urged to name a second. A lead whose account is disabled doesn't count as that second one.
- The Team screen marks disabled accounts. A lead whose account is enabled again is still a lead.
- "Take over as lead" adds lead to that teammate's own duties, changes nobody else's, and goes in the history. It's refused to observers, to everyone outside the team, and whenever any lead's account works.
- The whole team sees each teammate's email address on the Team screen, and the join screen says so. The worksheet has the engineer's and the verifier's, each after that person's name.
- An account whose address has a character outside ASCII still works. People and the Team screen, with its applicants, mark it "Unusual letters in address".
- A history entry about a teammate gives that teammate's address too, unless it was saved before this rule.
- Only a review's leads see who has asked to join, and their addresses. A review's link never stops working, so someone who is declined or removed can ask again.

# Notes

## Open questions about the spec
There are none.

## Rules that must always hold

### Who may see and do what
Each review is of one product, and has its own team. A person can have several duties on a team, or none.

| Person | May |
|-|-|
| Anyone with an account | Start a review, which they then lead. Ask to join one whose link they have, and see that they're waiting |
| Anyone on the team | See everything in the review |
| Anyone with a duty | List a failure, and reword one that they listed. Take over as lead while every lead's account is disabled |
| A reviewer | Rate a failure, and change their own rating |
| An engineer | Propose a safeguard, and edit or withdraw their own |
| A verifier | Record whether the test of someone else's safeguard passed |
| A lead | Choose the team and its duties, change the review's settings, reword, retire or restore any failure, and withdraw any safeguard |
| Staff and admins | Invite people and manage accounts. That gives them no way into a review whose team they aren't on |

- Nobody can create an account uninvited. One that its owner created before that rule still works.
- Only a lead changes the team, except that a teammate with a duty may make themselves a lead while no lead's account works.
- Nobody outside a review's team learns anything that's in it, not even its product's name or who is on it.

### Scores
- A failure's score is the highest seriousness that any reviewer gave it, times a likelihood. Both scales run from 1 to 5, so a score runs from 1 to 25.
- The panel's likelihood is the middle one of its reviewers', or of an even number, the higher of the two in the middle.
- Proven risk uses the lowest likelihood among the panel's and those of the verified safeguards.
- A promise that nobody has verified never lowers proven risk.
- A safeguard is verified only while its failure is worded as it was for the test.
- Promised risk also counts the safeguards that are waiting for a test. It's never above proven risk.
- A safeguard whose test failed counts in neither ranking, until it's edited or passes a new test. Any edit will do, even adding a space.
- No safeguard ever lowers seriousness.
- Each ranking has every failure that's rated and isn't retired.
- Ratings still count after a rewording. While any of a failure's ratings is for an earlier wording, even a former reviewer's, that failure is marked in both rankings and in the register.

### Safeguards
- A safeguard has to promise a lower likelihood than the panel's, when that promise is made or changed.
- Nobody can verify their own safeguard, whatever duties they have.
- Only its author can edit a safeguard, so nobody verifies words that they wrote.
- Editing a safeguard cancels its verification. Nothing else removes a test result, except a newer test.
- A result is recorded only for the safeguard and its failure as the verifier saw them, and only in the verifier's own name.
- A safeguard is edited or withdrawn only by someone who has seen its latest result, and its failure's wording.
- A withdrawn safeguard takes no more changes, so it can't be brought back.

### The record
- Nobody outside a review's team can change what's in it.
- Every rating, safeguard, test result and history entry shows the team the address of the account that made it, even if its owner has left or it was saved before this rule.
- Each reviewer has one rating of a failure. Nobody else can change it, and nobody can remove it.
- A rating is recorded only for the failure's wording as the reviewer saw it.
- A failure is retired or restored only by a lead who has seen all that's been done to it.
- Failures and safeguards are never deleted.
- A retired failure, with its ratings and safeguards, takes no changes until it's restored.
- Every change to the team, the settings, a failure, a rating or a safeguard is in the history, with its time and the name of whoever made it. The history is never changed.
- A review always has a lead, though their account may be disabled.

## Other rules that a user would notice
- A failure has no score until a reviewer rates it, and one rating is enough. Until then it's in neither ranking, and takes no safeguard.
- A rewording, even of a typo, asks the failure's reviewers to confirm their ratings, and its passed tests have to be recorded again. Its failed tests stand. Going back to earlier words is a rewording too.
- A failure's screen says how many of its ratings are for earlier wording, as in "2 of 3 ratings are for earlier wording". The worksheet has that number after "Promised score", and leaves it blank for an unrated failure.
- The whole team sees each rating and who gave it. A panel is marked as split when its ratings are two or more levels apart.
- Equal scores share a place in a ranking. The more serious failure is shown first, and then the one that was listed first.
- Each review has a highest acceptable score, which is 9 unless a lead chooses another. A failure is over the limit when its proven score is above that.
- A safeguard needs a test plan, and a result needs evidence. A safeguard can be tested again, and its latest result decides.
- A result that was saved before results named their wording is taken to be for its failure's first. So if that failure has ever been reworded, a pass has to be recorded again.
- Saving a safeguard without changing it isn't an edit.
- Escape asks before it closes a form in which anything has been entered. Cancel doesn't ask.
- A withdrawn safeguard counts in neither ranking.
- Retiring a failure takes a reason. It then leaves the rankings and the totals. It stays in the register and the spreadsheet.
- When someone leaves the team or loses a duty, their ratings, safeguards and test results still count.
- One person may hold any mix of duties, even those that lower a score with no test.
- Only another lead can relieve a lead. An admin can't appoint one, so a review's only lead is urged to name a second. A lead whose account is disabled doesn't count as that second one.
- The Team screen marks disabled accounts. A lead whose account is enabled again is still a lead.
- "Take over as lead" adds lead to that teammate's own duties, changes nobody else's, and goes in the history. It's refused to observers, to everyone outside the team, and whenever any lead's account works.
- The whole team sees each teammate's email address on the Team screen, and the join screen says so. The worksheet has the engineer's and the verifier's, each after that person's name.
- A history entry about a teammate gives that teammate's address too, unless it was saved before this rule.
- Only a review's leads see who has asked to join, and their addresses. A review's link never stops working, so someone who is declined or removed can ask again.

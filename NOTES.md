# Notes

## Open questions about the spec
Where the brief can be read in two ways, the app takes the one that shows more risk.

1. **Does a safeguard whose test failed count in the ranking that assumes every promise holds?** Here it doesn't, since that promise is known not to hold. It counts again once it's edited, even by adding a space, or passes a new test.
2. **What's the middle likelihood of an even number of ratings?** Here it's the higher of the two in the middle.
3. **What are the scales?** Here both run from 1 to 5, so a score runs from 1 to 25.
4. **Should rewording a failure cancel its ratings and verifications?** Here its ratings stand, since cancelling them would take it off both rankings, and its reviewers are asked to confirm them. Until they do, the rankings show the old words' score with no mark. Its passed tests stop counting, even for a corrected typo, until a verifier records them again. Its failed tests stand.

The brief is silent on these, and each lets some harm through today. They need an answer before a release.

5. **Should anyone be able to create an account, with no limit on what they save?** Here they can. One account can fill 1 GB of memory in about 15 seconds. Nothing can be deleted, so no team can add anything until the server has more. The alternative is to invite everyone (share/joining.stet). A quota alone wouldn't do, since accounts are free.
6. **Should the team see who is behind a name?** Here only a lead sees an email address, and only until they answer. So a lead who is also an engineer can let in a second account of their own, named after a real verifier, and verify their own safeguard in that name. The alternative is to show every teammate's address, on the team and in the history.
7. **May one person hold duties that lower risk with no test?** Here they may. An engineer who is a reviewer votes on the likelihood that they're trying to lower. A lead alone can add reviewers, raise the limit or retire a failure. It's all in the history. The alternatives are to keep those duties apart, or to need a second lead's consent.
8. **What happens when a review's only lead leaves?** Here their account is disabled and they're still its lead, so nobody can change the team. A disabled lead also counts as a second one, which hides the advice to name another. The alternative is to let an admin appoint a lead, which would give admins a way in.
9. **Should a review's link ever stop working?** Here it never does, so someone who was removed can still read the product's name, even a new one, and keep asking to join. The alternative is a link that a lead can replace.

## Rules that must always hold

### Who may see and do what
Each review is of one product, and has its own team. A person can have several duties on a team, or none.

| Person | May |
|-|-|
| Anyone with an account | Start a review, which they then lead. Ask to join one whose link they have, which shows them just the product's name |
| Anyone on the team | See everything in the review |
| Anyone with a duty | List a failure, and reword one that they listed |
| A reviewer | Rate a failure, and change their own rating |
| An engineer | Propose a safeguard, and edit or withdraw their own |
| A verifier | Record whether the test of someone else's safeguard passed |
| A lead | Choose the team and its duties, change the review's settings, reword, retire or restore any failure, and withdraw any safeguard |
| Staff and admins | Manage accounts. That gives them no way into a review |

### Scores
- A failure's score is the highest seriousness that any reviewer gave it, times a likelihood.
- The panel's likelihood is the middle one of its reviewers'.
- Proven risk uses the lowest likelihood among the panel's and those of the verified safeguards.
- A promise that nobody has verified never lowers proven risk.
- A safeguard is verified only while its failure is worded as it was for the test.
- Promised risk also counts the safeguards that are waiting for a test. It's never above proven risk.
- No safeguard ever lowers seriousness.
- Each ranking has every failure that's rated and isn't retired.

### Safeguards
- A safeguard has to promise a lower likelihood than the panel's, when that promise is made or changed.
- Nobody can verify their own safeguard, whatever duties they have.
- Only its author can edit a safeguard, so nobody verifies words that they wrote.
- Editing a safeguard cancels its verification. Nothing else removes a test result, except a newer test.
- A result is recorded only for the safeguard and its failure as the verifier saw them, and only in the verifier's own name.
- A safeguard is edited or withdrawn only by someone who has seen its latest result, and its failure's wording.
- A withdrawn safeguard takes no more changes, so it can't be brought back.

### The record
- Nobody outside a review's team can see or change what's in it.
- Each reviewer has one rating of a failure. Nobody else can change it, and nobody can remove it.
- A rating is recorded only for the failure's wording as the reviewer saw it.
- A failure is retired or restored only by a lead who has seen all that's been done to it.
- Failures and safeguards are never deleted.
- A retired failure, with its ratings and safeguards, takes no changes until it's restored.
- Every change to the team, the settings, a failure, a rating or a safeguard is in the history, with its time and the name of whoever made it. The history is never changed.
- A review always has a lead.

## Other rules that a user would notice
- A failure has no score until a reviewer rates it, and one rating is enough. Until then it's in neither ranking, and takes no safeguard.
- The whole team sees each rating and who gave it. A panel is marked as split when its ratings are two or more levels apart.
- Equal scores share a place in a ranking. The more serious failure is shown first, and then the one that was listed first.
- Each review has a highest acceptable score, which is 9 unless a lead chooses another. A failure is over the limit when its proven score is above that.
- A safeguard needs a test plan, and a result needs evidence. A safeguard can be tested again, and its latest result decides.
- A result that was saved before results named their wording is taken to be for its failure's first. So if that failure has ever been reworded, a pass has to be recorded again.
- Saving a safeguard without changing it isn't an edit.
- Escape asks before it closes a form in which anything has been entered. Cancel doesn't ask.
- A withdrawn safeguard counts in neither ranking.
- Retiring a failure takes a reason. It then leaves the rankings and the totals. It stays in the register and the spreadsheet.
- When someone leaves the team or loses a duty, their ratings, safeguards and test results still count.
- Only another lead can relieve a lead. An admin can't appoint one, so a review's only lead is urged to name a second.
- Only a review's leads see the email address of someone who asks to join. Someone who is declined or removed can ask again.

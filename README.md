# Proven Risk

Proven Risk is a web app for a medical device team's design risk review. In it, a promised fix lowers a risk only after someone else has verified it.

The team lists the ways that a product could fail, and reviewers rate how serious and how likely each failure is. An engineer can propose a safeguard that promises a lower likelihood, and a verifier records whether its test passed. So each rated failure has two scores, and the team sees a ranking by each:

- The **proven** score counts only the safeguards that have passed a test.
- The **promised** score also counts those that are still waiting for one.

To close a design gate, a lead accepts the risks that remain and asks for sign-off. An approver then signs a *baseline*, which is a copy of the review that never changes. NOTES.md has the rules in full.

## Try it

This example goes from an empty server to a verified safeguard. You'll need Stet, and Node 22.15 or later.

1. Start the server with an address and a password for its first admin, and wait for it to print `ready 8080`:

       ADMIN_EMAIL=you@example.com ADMIN_PASSWORD=choose-a-password stet run

2. Open http://127.0.0.1:8080, sign in with those two, and press People. Under "Invite someone", enter Ann and ann@example.com, and press Invite. Do the same for Vera and vera@example.com.
3. No mail is sent yet, so the server prints each invitation, with a link like `http://127.0.0.1:8080/reset#…`. Open Ann's, choose a password of at least 8 characters, and press "Set password". Press "Sign in with it", and sign in as ann@example.com. Then do the same for Vera in a private window.
4. As Ann, press "Start a review", enter "Infusion pump" as the product, and press Start. Open Team, press Duties, tick Reviewer and Engineer, and press Save. In a real review, those would be two other people.
5. Open the link at the foot of that screen in Vera's window, and press "Ask to join". As Ann, press "Let in", tick Verifier, and press "Add to the team".
6. As Ann, open Failures, press "List a failure", enter "Free flow", and press Add. It has no score yet.
7. Press "Rate this failure", choose "5 Catastrophic" and "4 Probable", and press "Save rating". **The proven score is 20, and so is the promised one.** The screen calls them "Proven today" and "If every promise holds".
8. Press "Propose a safeguard". Enter "Spring clamp" as the safeguard and "Open the door 500 times" as its test, choose "1 Improbable", and press Propose. **The proven score is still 20, and the promised one is 5.**
9. As Vera, press "Open the review", then "To do", and then "Spring clamp". Press "Record a test", choose Passed, enter "No flow" as the evidence, and press "Record result". **The proven score is now 5, and so is the promised one.**

Rankings shows both scores for every failure, side by side. Failures has a worksheet to download, History says who did what, and sign-off starts at Baselines.

## What a team has to watch for

- **One person's duties can lower a score with no test.** Small teams have to share duties, so the app allows any mix. An engineer who is also a reviewer votes on the likelihood that they're trying to lower. A lead alone can add reviewers, become one, raise the limit or retire a failure. The history shows who did each of those.
- **An approver may sign what they helped to score.** Only asking for sign-off and accepting a risk rule someone out. Rating, verifying, retiring a failure and raising the limit don't.
- **A safeguard can be left with nobody to verify it.** Nobody verifies one that they have, proposed or edited, so after a hand-over a small team can run out of people who may.
- **The app knows accounts, and not people.** Someone whose second account is let in can verify their own work or sign their own request, under any name. The whole team sees the address behind each name, so go by the address.
- **Addresses can still look alike.** One with a character outside ASCII can't be invited. An older account that has one still works, and People and the Team screen mark it "Unusual letters in address". But "rn" for "m" isn't caught, and nor is a domain that's written as "xn--…".
- **Whoever can disable accounts can open the door to a takeover.** If staff or an admin disable every lead of a review, any teammate with a duty can take over as lead, even the one who disabled them. The history shows the takeover, but not who disabled the accounts. A lead who is enabled again is still a lead, unless the new one has relieved them.
- **An account has no quota.** One could fill the server's memory, which would stop every team from adding anything, and nothing can be deleted. So invite only people whom you trust.
- **People doesn't show that an invitation couldn't be delivered.** That person is listed as invited like anyone else, and only the server's log says that it gave up.
- **The worksheet adds an apostrophe to text that could run as a formula,** so "- wear" is written as "'- wear". That goes for =, @, + or - at the start of a cell, or after a line break, a tab, a comma or a semicolon, though not for a plain number such as -1.5. Some spreadsheets show the apostrophe, but it isn't part of what was entered.

If your data comes from an earlier release, watch for these too:

- **Accounts that people once created for themselves still work.** Look through People, and disable any that you don't know.
- **"Forgot your password?" can reject an older account's address** if that has letters outside ASCII.
- **A pass can be wrongly called tested before a rewording.** The first release didn't save which wording a test was for, so its results are taken to be for their failure's first. If it saved a pass after a rewording, the screens and the worksheet say that the test came before, and the pass has to be recorded again. The history has the true order.
- **A safeguard may be with the person who passed it.** It still lowers proven risk, and stays as it is in any baseline. A request that was already open can be signed, but no new one can be made until the safeguard is handed on, tested by someone else, edited or withdrawn. The Baselines screen names its failure.

## What's proved

`stet prove` shows that these rules hold for every input. They're about the server, and the scoring and ranking that the page shares with it. The exact claims, and others like them, are in src/rules.stet and beside the code.

- **Scores.** A score is the highest seriousness times a likelihood, and the panel's likelihood is the middle one. Proven risk is below the panel's score only if one of that failure's safeguards passed its latest test, against the current wording, and isn't withdrawn. Promised risk is never higher than proven risk.
- **Rankings.** Today's rankings have each failure that's rated and isn't retired, once, scored from all of its ratings and safeguards. The highest score comes first, then the more serious failure, and then the lower number. Equal scores share a place.
- **Verification.** A result is recorded only by a verifier who doesn't have the safeguard, didn't propose it and has never edited it. An edit cancels the result. No change to a safeguard leaves it verified by the engineer who has it.
- **Who may change what.** Only its reviewer changes a rating, and only its engineer edits a safeguard. Only a lead changes the settings, retires a failure, accepts a risk, or hands a safeguard over, which changes no score.
- **The team.** Every review has a lead, and only a lead changes its team. The one exception is a takeover while every lead is disabled, which adds lead to that teammate's duties and changes nobody else's.
- **Accepted risks.** Only a risk over the limit is accepted, and that changes no score. An acceptance ends for good when its failure is reworded or retired, or when its seriousness, its proven likelihood or the limit changes.
- **Sign-off.** A lead can ask for it only when each failure that isn't retired has a rating for its current wording, and is accepted or within the limit. Any change to the settings, a failure, a rating, a safeguard or an acceptance makes the request lapse. Nobody signs their own request, or a risk that they accepted. Signing is refused unless the page names each failure that isn't retired and has a rating for earlier wording.
- **Baselines.** What's saved for a baseline is the review as it stood when the request was made, and never changes.
- **Out-of-date screens.** A rating is refused if the page names an earlier wording of its failure. So are a test result and a hand-over, which also have to name the safeguard's latest version. Signing, declining and revoking act only on the request or acceptance that the page names.
- **The record.** No rating, failure or safeguard is ever deleted. Each change to one, to the team or to the settings adds an entry of the right kind to the history, with the time and the account that made it. No entry is ever changed.
- **Privacy.** Only a review's team can read its failures, ratings, safeguards, acceptances, requests, baselines and history. Nobody is invited at an address that has a character outside ASCII.

The proofs take Stet's store and sign-in on trust, and say nothing of a call that panics, which saves nothing. Nor do they cover data that another release saved. A new build checks only that each of that data's reviews has a lead, and that nothing is filed under the wrong review.

## What's only tested

None of this is proved. `stet test --scripts` tries it on examples and generated inputs.

- **Allowed actions.** Most proofs say only what can't happen. Tests show that people can do what their duties allow, that what they entered is saved, and that an acceptance or a request outlasts what shouldn't end it. Generated calls are compared with a plain model of a review.
- **Screens and worksheets.** No proof covers how the page shows what it's sent, or any worksheet. They're compared with answers that were worked out by hand. A signed worksheet is checked byte for byte after later changes and a restart, and for four baselines that earlier releases signed.
- **What an approver reads.** Tests show that the briefing and the comparison with a baseline come from the whole register, and have the right values.
- **Other out-of-date decisions.** Tests show that the page names the version that the person saw, and that a stale edit, withdrawal, retirement, restoration or acceptance is refused.
- **Other leaks and ways in.** Tests show that no reply tells an outsider a product's name or who is on its team, and that nobody can create an account uninvited.
- **The history's words.** Tests show that an entry names the right safeguard or teammate, and that none is added for what didn't happen or left off the screen.
- **Faults, races and size.** Tests lose replies, crash the server, and try a sample of the orders in which people can act at once. Scripts run the built server on the example above, on earlier releases' data, and on 500 failures with the longest texts.
- **Layout.** Tests show that the longest names widen no screen. Beyond that, the screens were only seen to fit a phone in pictures.

## Putting it online

Stet's pages are experimental, and `stet doc KNOWN.pages` lists their known bugs.

For a hosting service, run `stet release --verify --target x86_64-linux-gnu` and then `stet deploy docker`, which adds a Dockerfile and out/backup. Ship everything in out/, and give it these settings. `stet doc DEPLOY BACKUPS` has the rest.
- HOST=0.0.0.0 serves other machines, and PORT is 8080 by default. HOSTS lists the names that people call it by, separated by commas, such as notes.example.com or a router's nas.lan or nas.fritz.box. The server refuses any other, apart from an address or a local name such as localhost.
- STET_BEHIND_PROXY=https says that a proxy in front of it handles TLS. With no proxy, as on a local network, set it to `none`. Passwords and cookies then travel unencrypted.
- DATA is the folder that it saves in, which has to be on a disk that lasts. After the first start, set DATA_THERE=1, so that it won't start empty if that disk is missing. Back it up with `out/backup --from FOLDER --to NEW_FOLDER`, and never with cp.
- ADMIN_EMAIL and ADMIN_PASSWORD add an admin, without whom nobody can be invited. Use an address that's yours, since its mail can reset the password. If no admin can sign in, a new address adds another.
- SMTP is the mail relay's HOST:PORT, and SMTP_LOGIN is user:password@HOST if it needs a login. MAIL_FROM is the sender's address, and SITE_URL is where a mail's links lead. A built server can't invite anyone until those are set. To try it without mail, `SMTP=log` prints each message.

Each baseline is a whole copy of its review, which is kept in memory and saved in one change. A review with 36 MB of text was signed in a third of a second. One with 72 MB was over a request's memory limit, so signing was refused and nothing was saved.

Staff can invite and disable members. Admins also give those roles, and can demote or disable each other.

## Working on the code

The server is in src/, the page is in site/, and what both use is in share/. AGENTS.md says where things are, and what a change has to keep.

    stet run --watch    # serves it at http://127.0.0.1:8081, and takes each edit
    stet test           # runs the tests, a few in Chromium, and with --scripts the built server, which needs Python 3
    stet prove          # proves the claims

The page uses Stet's look, data table, dialogs, toasts, tooltips, icons and avatars. It leaves out some parts that might fit:

- The baselines, and the failures that an approver reads, aren't data tables, so that none is on a later page.
- The rankings aren't data tables or panes, since the lines between them need a fixed order and rows of one height. The risk maps are charts.
- Duties aren't a MultiSelect, since each of the five needs a line of explanation. A new engineer isn't chosen in a combobox, since the lead should see each one's whole address.
- The history and the comparison have no diff view, since each gives its wordings and values whole.

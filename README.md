# Proven Risk

A design risk review for medical device teams, in which a promised fix lowers a score only after someone else has verified it.

The team lists the ways that a product could fail. Reviewers rate each one, engineers propose safeguards, and verifiers record their tests. A lead can hand a safeguard over to another engineer. Everyone sees two rankings side by side: what's proven today, and what would be true if every promise held. There are also risk maps, a to-do list for each person, a history and a spreadsheet to download. To close a design gate, a lead accepts the risks that remain and asks for sign-off. An approver then signs a baseline, which can be opened, downloaded and compared with today from then on. NOTES.md has the rules.

## Starting it

Accounts are by invitation, so a new server needs an admin first. You'll need Node 22.15 or later.

1. Start the server with the admin's address and password, and wait for it to print `ready 8080`:

       ADMIN_EMAIL=you@example.com ADMIN_PASSWORD=choose-a-password stet run

2. Open http://127.0.0.1:8080, and sign in with those two.
3. Press People. Under "Invite someone", enter Ann and ann@example.com, and press Invite. Do the same for Vera and vera@example.com.
4. No mail is sent yet, so the server prints each invitation, with a link like `http://127.0.0.1:8080/reset#…`. Open Ann's, choose a password of at least 8 characters, and press "Set password". Press "Sign in with it", which signs the admin out, and sign in as ann@example.com.
5. Press "Start a review", and name a product. Its Team screen has the link by which colleagues ask to join.
6. In a private window, do step 4 for Vera. Then open the review's link there, and press "Ask to join". On Ann's Team screen, press "Let in", and give Vera her duties.

An invited account has no quota. One could fill the server's memory, which would stop every team from adding anything, and nothing can be deleted. So invite only people whom you trust. Accounts that people once created for themselves still work, so look through People, and disable any that you don't know.

To work on the code:

    stet run --watch    # serves it at http://127.0.0.1:8081, and takes each edit
    stet test           # runs the tests, a few in Chromium, and with --scripts the built server, which needs Python 3
    stet prove          # proves the claims

## What's proved

The rules below are proved of the server, and of the scoring and ranking that the page shares with it. Those on who may change what are in src/rules.stet, and are also checked as each change is saved. The other claims are beside their code.

These gaps apply to all of them:
- No proof covers how the page shows what it's sent, or the worksheet.
- Most rules say what can't happen. Unless one says otherwise, it's only tested that an allowed action works, and saves what was entered.
- The proofs take Stet's store and sign-in on trust, and say nothing of a call that panics, which saves nothing.
- They don't cover data that another release saved. A new build checks two things of that before it starts: that each review has a lead, and that nothing is filed under the wrong review.

### Scores and rankings
- A score is the highest seriousness times a likelihood, and the panel's likelihood is the middle one. No safeguard lowers seriousness.
- Proven risk takes the lowest likelihood among the panel's and the verified safeguards'. Promised risk also counts the untested ones, and is never higher.
- Proven risk is below the panel's score only if one of that failure's safeguards passed its latest test, against the failure's current wording, and isn't withdrawn.
- The scores in today's rankings, the register and a failure's screen come from all of that failure's ratings and safeguards, and no others.
- The count of ratings for earlier wording takes in all of a failure's ratings, whoever gave them. The rankings mark just the failures that have such a rating.
- Today's rankings have each failure that's rated and isn't retired, once, and no others.
- The highest score comes first, then the more serious failure, and then the one with the lower number. Equal scores share a place, as in 1, 2, 2, 4.

### Ratings, safeguards and tests
- Only its reviewer can change a rating.
- When a promise is made or changed, it's below the panel's likelihood.
- Only the engineer who has a safeguard can edit it. That cancels its test result, and nothing else removes one but a newer test.
- A test result is recorded only by a verifier who doesn't have the safeguard at the time, didn't propose it and has never edited it. It's saved in their own name, with the outcome and evidence that they sent, for the failure's current wording.
- Only a lead hands a safeguard over, and only to another of the team's engineers, whose account isn't disabled. It goes to the one whom they chose.
- No change to a safeguard leaves it verified by the engineer who has it. So nobody is handed one that their own pass verifies.
- A hand-over keeps the safeguard's words, promise and latest result. It changes no other safeguard and no score, and ends no acceptance.
- Who proposed a safeguard never changes.
- A withdrawn safeguard never changes again. Nor do a retired failure, its ratings and its safeguards, until it's restored.
- No rating, failure or safeguard is ever deleted.

### Accepted risks
- Only a lead accepts a risk, in their own name, while its proven score is over the limit and it isn't already accepted. Only a lead revokes an acceptance.
- Accepting and revoking change no score, and no place in a ranking.
- An acceptance ends when its failure is reworded or retired, or when its seriousness, its proven likelihood or the limit changes. It's never edited, and once it has ended it can only be replaced by a new one.
- The register and today's rankings have a failure as accepted just while its acceptance stands. The acceptance on a failure's own screen, with its "Accepted" mark, is only tested.

### Sign-off and baselines
- Only a lead asks for sign-off, in their own name. Any lead can, just when the review is ready.
- A review is ready when it has a failure that isn't retired, and each such failure has a rating for its current wording, is accepted or within the limit on its proven score, and has no safeguard that's verified by the engineer who has it.
- A request lapses at any change to the settings, a failure, a rating, a safeguard, a result or an acceptance. One that has closed can only be replaced by a new one.
- Only an approver signs or declines a request, and only while it's open. Any approver can, unless they made the request or an acceptance that stands, or their page is refused as below.
- The approver's briefing lists each accepted and retired failure in the register, with its reason. That it's made from the whole register is only tested.
- An open request is always sent with each failure that isn't retired and has a rating for earlier wording. That has the right counts, its proven score, and the one from its current wording's ratings alone. Signing is refused unless the page names them all as shown. It's only tested that the page does show them, in order and with no others.
- A baseline is made only by signing the open request. It takes the next number, and what's saved for it never changes.
- It holds the settings and every failure, with its ratings, safeguards, results, acceptance and scores, exactly as they stood when the request was made. It also holds the address of everyone who listed, rated, proposed or tested any of that, or who has one of its safeguards.
- A baseline's settings are sent as they were saved. So are the words, the scores and what's accepted or retired in its "Every failure" table. Its rankings, its totals and each failure's own screen are only tested.
- A comparison with today leaves out a failure only if the baseline has it with the same wording, seriousness and three scores. It's only tested that it's made from the whole register, that it has settings and standings, that its old and new values are right, and that it leaves out what's the same.

### Out-of-date screens
With each decision, the page says which version the person saw. That it says the right one is only tested (src/decisions.tests).
- A rating is refused if the failure has been reworded since.
- A test result or a hand-over is refused if the safeguard or the failure's wording has changed since.
- Accepting a risk is refused if the limit has changed since. That it's refused once the failure, its ratings or its safeguards have changed is only tested.
- Signing, declining and revoking act only on the request or acceptance that the page names. That a newer one can't pass for the one that it replaced is only tested.

It's also only tested that an edit, a withdrawal, a retirement or a restoration is refused if it's out of date.

### The team, and who sees what
- Every review has a lead, though that lead's account may be disabled. No lead can step down by themselves.
- Only a lead can change the settings, answer a request to join, or retire a failure. Only a lead can change the team, apart from a takeover.
- "Take over as lead" is offered to, and works for, just those teammates who have a duty, and just while every lead's account is disabled. It keeps their other duties, and changes nobody else's.
- Only a review's team can read its failures, ratings, safeguards, acceptances, requests, baselines and history.
- The rankings, the Team screen and the review's name and settings are sent to anyone on the team who asks for them, and refused to everyone else. The Team screen lists applicants only for a lead. That no other reply gives away the name, the team or an applicant is only tested.
- Nobody is invited at an address that has a character outside ASCII. That the form sends it as it was typed is only tested.
- A review's link tells an outsider only that it leads to a review, and whether they're waiting.

### Who did what
- Each change to the team, the settings, a failure, a rating or a safeguard adds an entry to the history. The entry is of the right kind, about the right failure, and has the time and the account that made it. Accepting, revoking, asking for sign-off, declining and signing each add one too.
- No entry is ever changed, and each is sent with the address of the account that made it. It's only tested that an entry's words name the right safeguard or teammate, that there's no entry for what didn't happen, and that the History screen leaves none out.
- A failure's screen is sent each rating, safeguard and latest result with the address of the account that made it, and each safeguard with its current engineer's too. The rest of a safeguard's card, such as its words, its status and its test's outcome, is only tested.

## What's only tested
- Every screen, with its rankings, maps, totals and to-do list, and the worksheet, against answers worked out by hand.
- Whom the hand-over form offers, the Team screen's addresses, the marks there and on People, which failures the Baselines screen says are in the way, and who it says may sign.
- The few lines that fetch the saved data and the accounts for the Team screen, a failure's screen and the history.
- That people can do what their duties allow, that what they entered is what's saved, and that they're told why when they can't. Generated calls, up to three at once, are compared with a plain model of a review (src/model_check.tests).
- Screens that are out of date, lost replies, crashes and restarts.
- People acting at once. With `--thorough`, eight races are each tried under 128 seeds, which is a sample of their orders.
- That no reply at all tells an applicant, a former member or an admin a product's name, who is on its team or what they've done, or tells a teammate who isn't a lead that someone has asked to join.
- That an acceptance or a request outlasts changes to the team, and whatever else shouldn't end it.
- That a baseline's worksheet is the same, byte for byte, after later changes and a restart, and for four baselines that earlier releases signed.
- That the longest names stay inside the sidebar, clear of the sign-out button, and widen no screen. Otherwise, that the screens fit a phone was only seen in pictures.
- That nobody can create an account uninvited. A script follows the steps above against the built server, three start it on data that earlier releases saved, one signs 500 failures whose wording and reasons are as long as they may be, one does so for 500 that were reworded or retired, and one hands over 300 such safeguards.

## What a team has to watch for itself
- **One person's duties can lower a score with no test.** Small teams have to share duties, so the app allows any mix. An engineer who is also a reviewer votes on the likelihood that they're trying to lower. A lead alone can add reviewers, become one, raise the limit or retire a failure. The history shows each of those, and who did it.
- **An approver may sign what they helped to score.** Only asking and accepting rule someone out. So an approver can sign a review in which they rated, verified or retired a failure, or raised the limit.
- **A hand-over can leave a safeguard with nobody to verify it.** Nobody verifies a safeguard that they have, proposed or edited, so a small team can run out of people who may.
- **An earlier release let a safeguard be handed to whoever passed it.** Such a safeguard still lowers proven risk, and stays as it is in any baseline. The Baselines screen names its failure, and no new request can be made until it's put right.
- **The app knows accounts, and not people.** Someone whose second account is let in can still verify their own work or sign their own request, under any name. The whole team sees the email address behind each name, so go by the address.
- **Addresses can still look alike.** One with a character outside ASCII can't be invited, and an account that already has one is marked on People and the Team screen. But look-alikes within ASCII, such as "rn" for "m", aren't caught. A domain that's written as "xn--…" is ASCII too, so it's shown that way, with no mark.
- **The worksheet adds an apostrophe to text that could run as a formula.** So "- wear" is written as "'- wear". That goes for =, @, + or - at the start of a cell, or after a line break, a tab, a comma or a semicolon in one, though not for a plain number such as -1.5. Some spreadsheets show the apostrophe. It isn't part of what was entered, and the app's screens don't have it.
- **Whoever can disable accounts can open the door to a takeover.** If staff or an admin disable every lead of a review, any teammate with a duty can take over as its lead. That includes whoever disabled them, if they have a duty on that team. The history shows the takeover, but not who disabled the accounts. A lead who is enabled again is still a lead, unless the new one has relieved them.

## The code
- src/ is the server. Start with rows.stet and state.stet for what's saved, and access.stet for who may do what. on_file.stet has the terms in which claims speak of saved rows.
- share/ has the scoring and the types that both sides use, and site/ is the page.
- saved/ records the layout of the saved types. Run `stet accept` after changing them.

The page uses Stet's look, data table, dialogs, toasts, tooltips, icons and avatars. It leaves out some parts that might fit:
- The failures that an approver reads, whether accepted, retired or rated for earlier wording, are plain lists, so that none is on a later page. So are the baselines.
- The rankings are plain lists and not data tables or panes, since the lines between them need a fixed order and rows of one height. The risk maps are charts, and so aren't data tables either.
- Duties are checkboxes and not a MultiSelect, since there are only five and each needs a line of explanation.
- A safeguard's new engineer is chosen with radio buttons and not a combobox, since a team has few engineers, and the lead should see each one's whole address.
- The history has no diff view, since each entry is meant to be read by itself, with the whole wording of its day. Nor does the comparison with a baseline, which gives each old and new value whole, and is mostly about scores and standings.

## Putting it online
Stet's pages are experimental, and `stet doc KNOWN.pages` lists their known bugs.

For a hosting service, run `stet release --verify --target x86_64-linux-gnu` and then `stet deploy docker`, which adds a Dockerfile and out/backup. Ship everything in out/, and give it these settings. `stet doc DEPLOY BACKUPS` has the rest.
- HOST=0.0.0.0 serves other machines, and PORT is 8080 by default. HOSTS lists the names that people call it by, separated by commas, such as notes.example.com or a router's nas.lan or nas.fritz.box. The server refuses any other, apart from an address or a local name such as localhost.
- STET_BEHIND_PROXY=https says that a proxy in front of it handles TLS. With no proxy, as on a local network, set it to `none`. Passwords and cookies then travel unencrypted.
- DATA is the folder that it saves in, which has to be on a disk that lasts. After the first start, set DATA_THERE=1, so that it won't start empty if that disk is missing. Back it up with `out/backup --from FOLDER --to NEW_FOLDER`, and never with cp.
- ADMIN_EMAIL and ADMIN_PASSWORD add an admin, without whom nobody can be invited. Use an address that's yours, since its mail can reset the password. If no admin can sign in, a new address adds another.
- SMTP is the mail relay's HOST:PORT, and SMTP_LOGIN is user:password@HOST if it needs a login. MAIL_FROM is the sender's address, and SITE_URL is where a mail's links lead. A built server can't invite anyone until those are set. To try it without mail, `SMTP=log` prints each message.

Each baseline is a whole copy of its review, which is kept in memory and saved in one change. A review with 36 MB of text was signed in a third of a second. One with 72 MB was over a request's memory limit, so signing was refused and nothing was saved.

Nobody can create an account uninvited. Staff can invite and disable members. Admins also give those roles, and can demote or disable each other.

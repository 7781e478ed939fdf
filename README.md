# Proven Risk

A design risk review for medical device teams, in which a promised fix lowers a score only after someone else has verified it.

The team lists the ways that a product could fail. Reviewers rate each one, engineers propose safeguards, and verifiers record their tests. Everyone sees two rankings side by side: what's proven today, and what would be true if every promise held. There are also risk maps, a to-do list for each person, a history and a spreadsheet to download. NOTES.md has the rules, and the questions that the brief left open.

## Starting it

    stet run --watch    # serves it at http://127.0.0.1:8081, and needs Node 22.15 or later
    stet test           # runs the tests, and with --scripts also opens the built page in Chromium
    stet prove          # proves the claims

It needs no settings and no data. Create an account with the code that `stet run` prints in place of mail, and start a review. Its Team screen gives out duties, and has the link by which colleagues ask to join. You'll need a second account to verify anything. A built server sends no mail until SMTP is set, and `SMTP=log` makes it print the mail too.

## What's proved

For every change that the server can make (src/rules.stet):
- A test result is recorded only by a verifier who isn't the safeguard's author, and only in their own name.
- Only its author can edit a safeguard. That cancels its test result, and nothing else removes one but a newer test.
- Only its reviewer can change a rating. No rating, failure or safeguard is ever deleted.
- Once a review has been started, only a lead can change its team or its settings, or retire a failure. No lead can step down by themselves.
- Each change to a failure, a rating or a safeguard adds to that review's history, in the name of whoever made it, and no entry is ever changed. What an entry says is only tested.

For any ratings and safeguards (share/scoring.stet and share/ranking.stet):
- A score is the highest seriousness times a likelihood, and the panel's likelihood is the middle one. No safeguard lowers seriousness.
- Proven risk takes the lowest likelihood among the panel's and the verified safeguards'. Promised risk also counts the untested ones, and is never higher.
- With no verified safeguard, proven risk is never below the panel's score.
- A ranking has each failure that it's given once, with the highest score first.

Finding the ratings, safeguards and failures to give to those functions is only tested, and so is showing their answers.

It's also proved that a query can look inside a review's saved failures, ratings, safeguards and history only on behalf of someone on its team. The proofs take Stet's store on trust.

## What's only tested
- That a safeguard promises less than the panel expects. This is also checked on every change.
- Every screen, with its rankings, maps and totals, and the spreadsheet, against answers worked out by hand.
- That people can do what their duties allow, and are told why when they can't.
- Screens that are out of date, people acting at once, lost replies, crashes and restarts.
- That no reply tells an applicant, a former member or an admin what a team has done.

The app knows accounts, and not people. Someone whose second account is let in could verify their own work, so a lead is shown each newcomer's confirmed email address.

## The code
- src/ is the server. Start with rows.stet and state.stet for what's saved, and access.stet for who may do what.
- share/ has the scoring and the types that both sides use, and site/ is the page.
- saved/ records the layout of the saved types. Run `stet accept` after changing them.

The page uses Stet's look, data table, dialogs, toasts, tooltips, icons and avatars. It leaves out three parts that might fit:
- The rankings are plain lists and not data tables or panes, since the lines between them need a fixed order and rows of one height. The risk maps are charts, and so aren't data tables either.
- Duties are checkboxes and not a MultiSelect, since there are only four and each needs a line of explanation.
- The history has no diff view, since each entry is meant to be read by itself, with the whole wording of its day.

## Putting it online
Stet's pages are experimental, and `stet doc KNOWN.pages` lists their known bugs.

For a hosting service, run `stet release --verify --target x86_64-linux-gnu` and then `stet deploy docker`, which adds a Dockerfile and out/backup. Ship everything in out/, and give it these settings. `stet doc DEPLOY BACKUPS` has the rest.
- HOST=0.0.0.0 serves other machines, and PORT is 8080 by default. HOSTS lists the names that people call it by, separated by commas, such as notes.example.com or a router's nas.lan or nas.fritz.box. The server refuses any other, apart from an address or a local name such as localhost.
- STET_BEHIND_PROXY=https says that a proxy in front of it handles TLS. With no proxy, as on a local network, set it to `none`. Passwords and cookies then travel unencrypted.
- DATA is the folder that it saves in, which has to be on a disk that lasts. After the first start, set DATA_THERE=1, so that it won't start empty if that disk is missing. Back it up with `out/backup --from FOLDER --to NEW_FOLDER`, and never with cp.
- ADMIN_EMAIL and ADMIN_PASSWORD add an admin. Use an address that's yours, since its mail can reset the password. If no admin can sign in, a new address adds another.
- SMTP is the mail relay's HOST:PORT, and SMTP_LOGIN is user:password@HOST if it needs a login. MAIL_FROM is the sender's address, and SITE_URL is where a mail's links lead.

Anyone can create an account, unless share/joining.stet says otherwise. Staff can invite and disable members. Admins also give those roles, and can demote or disable each other.

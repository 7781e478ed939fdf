// The record of who did what in a review.
import server/backend { Request, Tx, User }
import server/members { Members }
import server/private_rows { Private }
import ./access { Member }
import ./account { Identity }
import ./on_file
import ./rows { Entry, Event }
import ./state { State, database }

pub data ShownEntry { key id: Text, at: Moment, author: Identity, event: Event }

// `next` is what to pass as `before` for the following page, if there is one.
pub data HistoryPage { entries: List<ShownEntry>, next: Text? }

const page_size = 50

pub fn record(edit db: State, edit tx: Tx, review_id: Str, event: Event) {
  entry = Entry { at: tx.now, author_id: tx.user_id, event }
  db.history.insert((review_id, tx.new_id()), Private(review_id, entry))
}

// Gives the newest entries first.
export query list(user: User, request: Request, review_id: Text, before: Text?) -> HistoryPage {
  accounts = database.members()
  database.read(request, db => page_for(db, accounts, access.enter(db, user, review_id), before))
}

fn page_for(db: State, accounts: Members, member: Member, before: Text?) -> HistoryPage {
  claim if succeeds {
    every told in result.entries { credits_maker(told, db, accounts, member.review_id()) }
  }

  newest_first = db.history.all().under(member.review_id()).reversed()
  page =
    newest_first.page(before else "", page_size, (key, stored) => some((copy key, copy stored)))
  prove every (key, stored) in page.items {
    db.history.row(key) is some(saved) and identical(saved, stored)
  }

  entries = page.items.filter_map(((key, stored)) => shown(db, accounts, member, key.1, stored))
  HistoryPage { entries, next: page.next }
}

export query of_failure(
  user: User,
  request: Request,
  review_id: Text,
  number: Int,
) -> List<ShownEntry> {
  accounts = database.members()
  database.read(
    request,
    db => entries_about(db, accounts, access.enter(db, user, review_id), number),
  )
}

fn entries_about(db: State, accounts: Members, member: Member, number: Int) -> List<ShownEntry> {
  claim every told in result { credits_maker(told, db, accounts, member.review_id()) }

  newest_first = db.history.all_with_key(it => it.failure, (member.review_id(), number)).reversed()
  newest_first.to_list().filter_map(((key, stored)) => shown(db, accounts, member, key.1, stored))
}

// Every change to a failure, its ratings or its safeguards adds an entry about it, as accepting and
// revoking do. So while this count stays the same, so does all of that.
pub fn change_count(db: State, member: Member, number: Int) -> Int {
  db.history.count_by(it => it.failure, (member.review_id(), number))
}

fn shown(
  db: State,
  accounts: Members,
  member: Member,
  id: Str,
  stored: Private<Entry>,
) -> ShownEntry? {
  entry = try member.open(stored)
  ShownEntry {
    id,
    at: entry.at,
    author: account.identify(db, accounts, entry.author_id),
    event: entry.event,
  }
}

// Names a person in an entry's words.
pub fn mention(db: State, accounts: Members, person_id: Str) -> Text {
  person = account.identify(db, accounts, person_id)
  "{person.name} ({person.email})"
}

// Writes a line for each field that isn't blank, given its label and its text.
pub fn describe(fields: [(Text, Text)]) -> Text {
  fields
    .filter(((_, text)) => not text.is_blank())
    .map(((label, text)) => "{label}: {text}")
    .join("\n")
}

// ## What the claims mean

// The entry is one of this review's, with the address of the account that made it.
spec fn credits_maker(told: ShownEntry, db: State, accounts: Members, review_id: Text) -> Bool {
  any key: (Text, Text) {
    db.history.row(key) is some(stored)
      and (stored.owner, key.1) == (review_id, told.id)
      and told.event == on_file.inside(stored).event
      and told.author.email == accounts.get(on_file.inside(stored).author_id)?.name
  }
}

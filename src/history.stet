// The record of who did what in a review.
import server/backend { Request, Tx, User }
import server/members { Members }
import server/private_rows { Private }
import ./access { Member }
import ./account { Identity }
import ./rows { Entry, Event }
import ./state { State, database }

pub data ShownEntry { key id: Text, at: Moment, author: Identity, event: Event }

// `next` is what to pass as `before` for the following page, if there is one.
pub data HistoryPage { entries: List<ShownEntry>, next: Text? }

const page_size = 50

pub fn record(edit db: State, edit tx: Tx, review_id: Str, event: Event) {
  entry = Entry { at: tx.now, author_id: tx.user_id, event }
  db.history.insert((review_id, tx.new_id()), Private(review_id, entry))
}

// Gives the newest entries first.
export query list(user: User, request: Request, review_id: Text, before: Text?) -> HistoryPage {
  accounts = database.members()
  database.read(request, db => page_for(db, accounts, access.enter(db, user, review_id), before))
}

fn page_for(db: State, accounts: Members, member: Member, before: Text?) -> HistoryPage {
  newest_first = db.history.all().under(member.review_id()).reversed()
  page = newest_first.page(
    before else "",
    page_size,
    (key, stored) => shown(db, accounts, member, key.1, stored),
  )
  HistoryPage { entries: page.items, next: page.next }
}

export query of_failure(
  user: User,
  request: Request,
  review_id: Text,
  number: Int,
) -> List<ShownEntry> {
  accounts = database.members()
  database.read(
    request,
    db => entries_about(db, accounts, access.enter(db, user, review_id), number),
  )
}

fn entries_about(db: State, accounts: Members, member: Member, number: Int) -> List<ShownEntry> {
  newest_first = db.history.all_with_key(it => it.failure, (member.review_id(), number)).reversed()
  newest_first.to_list().filter_map(((key, stored)) => shown(db, accounts, member, key.1, stored))
}

// Every change to a failure, its ratings or its safeguards adds an entry about it. So while this
// count stays the same, so does all of that.
pub fn change_count(db: State, member: Member, number: Int) -> Int {
  db.history.count_by(it => it.failure, (member.review_id(), number))
}

fn shown(
  db: State,
  accounts: Members,
  member: Member,
  id: Str,
  stored: Private<Entry>,
) -> ShownEntry? {
  entry = try member.open(stored)
  ShownEntry {
    id,
    at: entry.at,
    author: account.identify(db, accounts, entry.author_id),
    event: entry.event,
  }
}

// Writes a line for each field that isn't blank, given its label and its text.
pub fn describe(fields: [(Text, Text)]) -> Text {
  fields
    .filter(((_, text)) => not text.is_blank())
    .map(((label, text)) => "{label}: {text}")
    .join("\n")
}

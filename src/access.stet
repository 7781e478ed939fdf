// Who may see and do what. Queries and mutations get their rows from these functions, and don't
// test the user themselves.
import server/backend { User }
import ./rows { Seat }
import ./state { State }

// The user's seats, newest review first, each with its review's id.
pub fn seats_of(db: State, user: User) -> List<(Text, Seat)> {
  db.seats.all_with_key(it => it.person, user.id).reversed().map(row => (row.key().0, row.value()))
}

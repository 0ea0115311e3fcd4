// Who may see and do what. Queries and mutations get their rows from these functions, and don't
// test the user themselves.
import calls
import server/backend { User }
import ./roles { Role }
import ./state { Bee, State }

// Someone who is no longer a teacher loses the bees that they set up.
pub fn teaches(user: User, bee: Bee) -> Bool {
  user.id == bee.teacher_id and user.role >= Role.teacher.rank()
}

// The bees that the user has a part in, newest first, each with its id.
pub fn my_bees(db: State, user: User) -> List<(Text, Bee)> {
  db.bees
    .all_with_key(it => it.person, user.id)
    .reversed()
    .map(row => (row.key(), row.value()))
    .filter(((_, bee)) => teaches(user, bee))
}

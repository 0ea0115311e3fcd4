// Setting up a bee, and listing the ones that a person has a part in.
import server/backend { Staff, Tx, User }
import ./access
import ./account
import ./state { Bee, State }

pub type Title = state.Title

pub data ListedBee { key id: Text, title: Text, teacher: Text }

export query mine(user: User, db: State) -> List<ListedBee> {
  access.my_bees(db, user).map(((id, bee)) => ListedBee {
    id,
    title: bee.title,
    teacher: account.name_of(db, bee.teacher_id),
  })
}

export mutation create(teacher: Staff, edit db: State, edit tx: Tx, title: Title) -> Text {
  id = tx.new_id()
  db.bees.insert(id, Bee { title, teacher_id: teacher.id })
  id
}

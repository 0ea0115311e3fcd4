// A teacher's choice of contestants and a judge.
import calls
import fields
import unicode
import server/backend { Tx, User }
import server/members { Member }
import ../share/direction
import ./access
import ./account { name_of }
import ./names { Names }
import ./roles { Role }
import ./state { Bee, database, State }

// The address tells the teacher which of two namesakes is which.
pub data Student { key id: Text, name: Text, email: Text }

pub Student is fields.Fields

pub data Roster {
  judge: Student?,
  contestants: List<Student>,
  may_stand_in: List<Text>,  // The ids of the contestants who could take over as judge.
  others: List<Student>,     // The school's students who aren't in this bee, in order of name.
}

export query roster(user: User, id: Text) -> Roster {
  bee = access.bee(database.state(), user, id, :see_plans)
  others = database.members()
    .list().items
    .filter(member => is_current_student(member) and not bee.people().has(member.id))

  names = Names.in_bee(database.state(), bee)
  Roster {
    judge: bee.judge_id.map(judge_id => describe(judge_id, names.of(judge_id))),
    contestants: bee.contest.contestants.map(
      student_id => describe(student_id, names.of(student_id))
    ),
    may_stand_in: bee.contest.contestants.filter(student_id => {
      not bee.is_over()
        and bee.judge_id != student_id
        and bee.contest.stand_in_refusal(student_id) is none
    }),
    others: others
      .map(member => describe(member.id, name_of(database.state(), member.id)))
      .sorted_by(it => unicode.name_key(direction.plain(it.name))),
  }
}

fn describe(id: Str, name: Str) -> Student {
  Student { id, name, email: database.members().get(id)?.name else "" }
}

// An invitation can still be deleted, which would leave a bee with a student who has no name.
fn is_current_student(member: Member) -> Bool {
  member.role == Role.student.rank() and not member.disabled and not member.invited
}

fn may_be_seated(tx: Tx, id: Str) -> Bool {
  tx.members.get(id) is some(member) and is_current_student(member)
}

fn not_a_student() -> calls.CallError {
  calls.invalid("That isn't the account of a current student.")
}

export mutation enter(user: User, edit db: State, edit tx: Tx, id: Text, student_ids: List<Text>) {
  var bee = access.bee(db, user, id, :run)
  if not student_ids.all(student_id => may_be_seated(tx, student_id)) { fail not_a_student() }
  bee.contest.enter(student_ids)
  if student_ids.any(student_id => bee.judge_id == student_id) {
    fail calls.invalid("The judge can't compete too.")
  }

  db.bees.put(id, bee)
}

export mutation take_off(user: User, edit db: State, id: Text, student_id: Text) {
  var bee = access.bee(db, user, id, :run)
  bee.contest.take_off(student_id)
  db.bees.put(id, bee)
}

export mutation make_judge(user: User, edit db: State, edit tx: Tx, id: Text, student_id: Text) {
  var bee = access.bee(db, user, id, :run)
  if not may_be_seated(tx, student_id) { fail not_a_student() }
  bee.set_judge(student_id)
  db.bees.put(id, bee)
}

// Sets up another bee for the same class, without anyone who has since left, and returns its id.
// A stand-in judge competes again.
export mutation rematch(
  user: User,
  edit db: State,
  edit tx: Tx,
  id: Text,
  title: state.Title,
) -> Text {
  earlier = access.bee(db, user, id, :see_plans)
  var bee = Bee { title, teacher_id: user.id }
  bee.contest.group_size = earlier.contest.group_size
  bee.contest.enter(earlier.contest.contestants.filter(student_id => may_be_seated(tx, student_id)))
  prove bee.contest.contestants.all(student_id => may_be_seated(tx, student_id))
  if earlier.judge_id is some(judge_id)
      and may_be_seated(tx, judge_id)
      and not earlier.contest.stand_ins.has(judge_id) {
    bee.set_judge(judge_id)
  }

  new_id = tx.new_id()
  db.bees.insert(new_id, bee)
  new_id
}

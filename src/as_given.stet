// What the claims on the mutations are written in. The saved rules can't see a request, so those
// claims say that a fair one is accepted, and is saved as it was given.
import server/backend { User }
import ./contest { Turn }
import ./roles { Role }
import ./state { Bee, State }

pub spec fn is_teaching(user: User, bee: Bee) -> Bool {
  bee.teacher_id == user.id and user.role >= Role.teacher.rank()
}

pub spec fn is_judging(user: User, bee: Bee) -> Bool {
  bee.judge_id == user.id and user.role == Role.student.rank()
}

pub spec fn is_competing(user: User, bee: Bee) -> Bool {
  bee.contest.contestants.has(user.id) and not is_teaching(user, bee) and not is_judging(user, bee)
}

pub spec fn turn_at(db: State, id: Str, index: Int) -> Turn? {
  db.bees.row(id)?.contest.turns.get(index)
}

// Whether no bee has changed, apart from this one turn.
pub spec fn edits_one_turn(before: State, after: State, id: Str, index: Int) -> Bool {
  (some(was), some(now)) = (before.bees.row(id), after.bees.row(id)) else return false
  after.bees.differs_only_at(before.bees, id)
    and now == Bee { ..was, contest: contest.Contest { ..was.contest, turns: now.contest.turns } }
    and now.contest.turns.size == was.contest.turns.size
    and every i, turn in was.contest.turns { i == index or now.contest.turns[i] == turn }
}

// A class for the scenes to share. Amina, Baraka and Chege compete, and Juma judges.
import server/scenarios { TestClient }
import ./bees
import ./people { invited }
import ./students

pub data Pupil { client: TestClient, id: Text }

pub data Classroom {
  id: Text,
  teacher: TestClient,
  teacher_id: Text,
  judge: Pupil,
  amina: Pupil,
  baraka: Pupil,
  chege: Pupil,
}

pub fn pupil(name: Str) -> Pupil {
  (client, id) = invited(name)
  Pupil { client, id }
}

pub fn new_classroom() -> Classroom {
  (teacher, teacher_id) = invited("li", :teacher)
  id = teacher.send(Server.bees.create("Form 2"))
  (amina, baraka, chege, judge) = (pupil("amina"), pupil("baraka"), pupil("chege"), pupil("juma"))
  teacher.send(Server.students.enter(id, [amina.id, baraka.id, chege.id]))
  teacher.send(Server.students.make_judge(id, judge.id))
  Classroom { id, teacher, teacher_id, judge, amina, baraka, chege }
}

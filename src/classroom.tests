// A class for the scenes to share. Amina, Baraka and Chege compete, and Juma judges.
import server/scenarios { TestClient }
import ./bees
import ./people { invited }
import ./students
import ./words

pub data Pupil { client: TestClient, id: Text }

pub data Classroom {
  id: Text,
  teacher: TestClient,
  teacher_id: Text,
  judge: Pupil,
  amina: Pupil,
  baraka: Pupil,
  chege: Pupil,
}

pub fn pupil(name: Str) -> Pupil {
  (client, id) = invited(name)
  Pupil { client, id }
}

// The words are the numbers from one to ten, so a test can tell which comes next.
const numbers = """
  一/壹, yi1, one
  二, er4, two
  三, san1, three
  四, si4, four
  五, wu3, five
  六, liu4, six
  七, qi1, seven
  八, ba1, eight
  九, jiu3, nine
  十, shi2, ten
  """

pub fn new_classroom(pasted: Str = numbers) -> Classroom {
  (teacher, teacher_id) = invited("li", :teacher)
  id = teacher.send(Server.bees.create("Form 2"))
  (amina, baraka, chege, judge) = (pupil("amina"), pupil("baraka"), pupil("chege"), pupil("juma"))
  teacher.send(Server.students.enter(id, [amina.id, baraka.id, chege.id]))
  teacher.send(Server.students.make_judge(id, judge.id))
  _ = teacher.send(Server.words.paste(id, pasted))
  Classroom { id, teacher, teacher_id, judge, amina, baraka, chege }
}

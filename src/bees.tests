import server/scenarios
import ./account { joined, signed_in }
import ./classroom { new_classroom }
import ./main { play }
import ./people { invited }
import ./students

with scenarios

test "only a teacher sets up a bee, and other teachers don't see it" {
  play(() => {
    (teacher, _) = invited("li", :teacher)
    _ = teacher.send(Server.bees.create("Form 2"))
    expect joined("amina").send(Server.bees.create("Mine")) fails e and e.kind is :forbidden
    expect signed_in("admin").send(Server.bees.mine()).is_empty()
  })
}

test "a student can't rename, repeat or delete a bee" {
  play(() => {
    room = new_classroom()
    for student in [room.amina.client, room.judge.client] {
      replies = [
        student.post_call(Server.bees.rename(room.id, Edit.of("Form 2", "Mine"))),
        student.post_call(Server.students.rematch(room.id, "Mine")),
        student.post_call(Server.bees.delete(Seen.of(student.send(Server.bees.summary(room.id))))),
      ]
      expect replies.all(reply => reply.status() == 403)
    }
  })
}

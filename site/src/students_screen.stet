// The teacher chooses the contestants and the judge.
import avatar { Avatar }
import icons { Icon }
import extra/data_table
import ../../src/bees { Summary }
import ../../src/students { Student }
import ./bee_layout { BeeLayout }

view StudentsScreen(id: Text) at "/bees/{id}/students" in BeeLayout {
  live bee = await Server.bees.summary(id)
  live roster = await Server.students.roster(id)

  <title>"Students · {@bee.title}"</title>
  <div class="halves">
    <section class="card stack">
      <h2>"Judge"</h2>
      if @roster.judge is some(judge) {
        <ul class="list judge"><li><Person student={judge}/></li></ul>
      } else {
        <p class="muted">"Choose one student to record the verdicts. They won't compete."</p>
      }
      <h2>"Contestants ({@roster.contestants.size})"</h2>
      if @roster.contestants.is_empty() {
        <p class="muted">"Tick at least two students, and enter them."</p>
      }
      <ul class="list entered">
        for student in @roster.contestants { <Contestant bee={@bee} student={student}/> }
      </ul>
    </section>
    if @bee.champion is none { <OtherStudents bee={@bee} others={@roster.others}/> }
  </div>
}

view Person(student: Student) {
  <Avatar name={student.name}/>
  <div><strong>{student.name}</strong><small>{student.email}</small></div>
}

view Contestant(bee: Summary, student: Student) {
  <li>
    <Person student={student}/>
    if bee.round == 0 {
      <MakeJudge id={bee.id} student={student}/>
      <button
        class="ghost icon small"
        aria-label="Take {student.name} off"
        on.click={await Server.students.take_off(bee.id, student.id)}
      >
        <Icon name={icons.x}/>
      </button>
    }
  </li>
}

view MakeJudge(id: Text, student: Student) {
  <button
    class="ghost small"
    aria-label="Make {student.name} the judge"
    on.click={await Server.students.make_judge(id, student.id)}
  >
    "Make judge"
  </button>
}

view OtherStudents(bee: Summary, others: List<Student>) {
  live columns = [
    data_table.column("name", "Student", also_shows: ["email"]),
    data_table.actions_column("Judge", width: 130),
  ]
  live table = data_table.table(others, student => student.id, @columns, selectable: true)

  <section class="card stack">
    <h2>"Other students"</h2>
    <p class="muted">
      "Students appear here once they've created an account."
      if bee.round > 0 {
        " Anyone you enter now makes up the rounds that they've missed."
      }
    </p>
    <div class="row">
      <data_table.Search table={@table}/>
      <button
        class="primary end"
        disabled={@table.selected_rows().is_empty()}
        on.click={
          await Server.students.enter(bee.id, @table.selected_rows().map(student => student.id))
          @table.clear_selection()
        }
      >
        "Enter ticked students"
      </button>
    </div>
    <data_table.Table
      table={@table}
      label="Other students"
      empty="There's nobody else."
      cards={false}
    >
      view cell(student, field) {
        if field == "name" {
          <div>{student.name}</div><small class="muted">{student.email}</small>
        } else {
          <MakeJudge id={bee.id} student={student}/>
        }
      }
    </data_table.Table>
    <data_table.Footer table={@table}/>
  </section>
}

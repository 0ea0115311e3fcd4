// The teacher chooses the contestants and the judge.
import icons { Icon }
import extra/data_table
import widgets/dialog
import ../../src/bees { Summary }
import ../../src/students { Student }
import ./bee_layout { BeeLayout }
import ./ending { is_over }
import ./face { Face }
import ./ticking { ticking }

view StudentsScreen(id: Text) at "/bees/{id}/students" in BeeLayout {
  live bee = await Server.bees.summary(id)
  live roster = await Server.students.roster(id)
  live is_open = not is_over(@bee.champions)

  <title>"Students · {@bee.title}"</title>
  <div class="halves">
    <section class="card stack">
      <h2>"Judge"</h2>
      if @roster.judge is some(judge) {
        <ul class="list judge"><li><Person student={judge}/></li></ul>
      } else {
        <p class="muted">"Choose one student to record the verdicts. They won't compete."</p>
      }
      if @bee.round > 0 and @is_open {
        <p class="muted">"A contestant who is out or withdrawn can take over as judge."</p>
      }
      <h2>"Contestants ({@roster.contestants.size})"</h2>
      if @roster.contestants.is_empty() {
        <p class="muted">"Tick at least two students, and enter them."</p>
      }
      <ul class="list entered">
        for student in @roster.contestants {
          <Contestant
            bee={@bee}
            student={student}
            may_stand_in={@roster.may_stand_in.has(student.id)}
          />
        }
      </ul>
    </section>
    if @is_open { <OtherStudents bee={@bee} others={@roster.others}/> }
  </div>
}

view Person(student: Student) {
  <Face name={student.name}/>
  <div><strong>{student.name}</strong><small>{student.email}</small></div>
}

view Contestant(bee: Summary, student: Student, may_stand_in: Bool) {
  <li>
    <Person student={student}/>
    if bee.round == 0 {
      <MakeJudge id={bee.id} student={student}/>
      <button
        class="ghost icon small"
        aria-label="Take {student.name} off"
        on.click={await Server.students.take_off(bee.id, student.id)}
      >
        <Icon name={icons.x}/>
      </button>
    } else if may_stand_in {
      <MakeJudge id={bee.id} student={student} ends_contest={true}/>
    }
  </li>
}

view MakeJudge(id: Text, student: Student, ends_contest: Bool = false) {
  <button
    class="ghost small"
    aria-label="Make {student.name} the judge"
    on.click={await make_judge(id, student, ends_contest)}
  >
    "Make judge"
  </button>
}

fn make_judge(id: Text, student: Student, ends_contest: Bool) {
  detail = "This ends their contest for good. They can't appeal or come back, even after another judge takes over. It will also be too late to correct the latest verdict."
  if not ends_contest
      or await dialog.confirm(
        "Make {student.name} the judge?",
        detail: detail,
        accept: "Make them the judge",
        is_destructive: true,
      ) {
    await Server.students.make_judge(id, student.id)
  }
}

view OtherStudents(bee: Summary, others: List<Student>) {
  live columns = [
    data_table.column("tick", "Ticked", width: 48, has_data: false),
    data_table.column("name", "Student", also_shows: ["email"]),
    data_table.actions_column("Judge", width: 130),
  ]
  live table = data_table.table(others, student => student.id, @columns)
  live ticks = ticking(others, @table.page.map(row => row.record))

  // Anyone who is ticked meanwhile stays ticked.
  fn enter(chosen: List<Student>) {
    await Server.students.enter(bee.id, chosen.map(student => student.id))
    @ticks.set(chosen, false)
  }

  <section class="card stack">
    <h2>"Other students"</h2>
    <p class="muted">
      "Students appear here once they've created an account."
      if bee.round > 0 {
        " Anyone you enter now makes up the rounds that they've missed."
      }
    </p>
    <div class="row">
      <data_table.Search table={@table}/>
      <div class="row end">
        <span role="status">"{@ticks.ticked.size} ticked"</span>
        <button
          class="primary"
          disabled={@ticks.ticked.is_empty()}
          on.click={await enter(@ticks.ticked)}
        >
          "Enter ticked students"
        </button>
      </div>
    </div>
    <TickTable id={bee.id} table={@table} ticks={@ticks}/>
    if not @ticks.ticked.is_empty() {
      <div class="row">
        <button class="ghost small" on.click={@ticks.set(@table.matching_rows(), true)}>
          "Select all {@table.matching_rows().size}"
        </button>
        <button class="ghost small" on.click={@ticks.clear()}>"Clear selection"</button>
      </div>
    }
    <data_table.Footer table={@table}/>
  </section>
}

view TickTable(id: Text, table: data_table.table<Student>, ticks: ticking) {
  <data_table.Table
    table={table}
    label="Other students"
    empty="There's nobody else."
    cards={false}
    class="others"
  >
    view header(index, column) {
      if column.field == "tick" {
        <th scope="col">
          <input
            type="checkbox"
            aria-label="Select all rows shown"
            checked={ticks.has_all_shown}
            indeterminate={ticks.has_some_shown}
            on.change={ticks.set_shown(checked)}
          />
        </th>
      } else {
        <data_table.Header table={table} index={index} column={column}/>
      }
    }
    view cell(student, field) {
      if field == "tick" {
        <input
          type="checkbox"
          aria-label="Select {student.name}"
          checked={ticks.has(student)}
          disabled={ticks.sent.has(student.id)}
          on.click={ticks.click(student, event.shift)}
        />
      } else if field == "name" {
        <div>{student.name}</div><small class="muted">{student.email}</small>
      } else {
        <MakeJudge id={id} student={student}/>
      }
    }
  </data_table.Table>
}

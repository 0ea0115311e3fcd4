// The students whom the teacher has ticked, to enter them in a bee. A table's own checkboxes would
// drop each tick that a search hides.
import extra/data_table/selection
import ../../src/students { Student }

// `shown` has those of `others` who are on the screen.
pub helper ticking(others: List<Student>, shown: List<Student>) {
  var ticks = selection.empty<Student>()

  // A tick that's on its way can't be taken back.
  pub live sent = Server.students.enter.pending.flat_map(call => call.args.student_ids)
  pub live ticked = others.filter(student => has(student))

  live ticked_here = shown.count(student => has(student))
  pub live has_all_shown = 0 < @ticked_here == shown.size
  pub live has_some_shown = 0 < @ticked_here < shown.size

  pub fn has(student: Student) -> Bool { @ticks.picked.has(student.id) or @sent.has(student.id) }

  // A run goes from the last student who was clicked to this one.
  pub fn click(student: Student, is_run: Bool) {
    at = shown.find_where(it => it.id == student.id) else return
    @ticks.click(with_ids(shown), at, is_run)
  }

  pub fn set(chosen: [Student], is_ticked: Bool) { @ticks.set(with_ids(chosen), is_ticked) }
  pub fn set_shown(is_ticked: Bool) { set(shown, is_ticked) }
  pub fn clear() { @ticks = selection.empty() }
}

fn with_ids(rows: [Student]) -> List<(Text, Student)> { rows.map(student => (student.id, student)) }

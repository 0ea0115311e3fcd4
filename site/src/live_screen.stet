// The bee as it happens. Everyone sees the board and who remains, and has their own controls.
import ../../src/bees
import ../../src/board
import ./bee_layout { BeeLayout }
import ./ending { is_over }
import ./judge_panel { JudgePanel }
import ./my_standing { MyStanding }
import ./stage { Stage }
import ./standings { Standings }
import ./teacher_panel { TeacherPanel }

view LiveScreen(id: Text) at "/bees/{id}" in BeeLayout {
  live bee = await Server.bees.summary(id)
  live scene = await Server.board.now(id)

  <div class="halves">
    <div class="stack">
      if is_over(@scene.champions) {
        <Stage scene={@scene}/>
      } else {
        match @bee.my_seat {
          :teacher => <TeacherPanel bee={@bee} scene={@scene}/>
          :judge => <JudgePanel id={id} scene={@scene}/>
          :contestant => {
            <MyStanding id={id} scene={@scene}/>
            <Stage scene={@scene}/>
          }
        }
      }
    </div>
    <Standings scene={@scene}/>
  </div>
}

// The board and the standings, large enough for the back of the room. This asks only for what the
// class may see, whoever is signed in.
import ../../src/bees
import ../../src/board
import ./bee_layout { Progress }
import ./fitted { Fitted }
import ./layout { Layout }
import ./stage { Stage }
import ./standings { Standings }

view ProjectorScreen(id: Text) at "/projector/{id}" in Layout {
  live bee = await Server.bees.summary(id)
  live scene = await Server.board.now(id)

  task live { await Server.follow_changes() }

  <title>"Projector · {@bee.title}"</title>
  <main class="projector" class.crowded={@scene.entrants.size > 24}>
    <header><h1>{@bee.title}</h1><Progress bee={@bee}/></header>
    <Fitted class="front"><Stage scene={@scene}/></Fitted>
    <Fitted class="names"><Standings scene={@scene}/></Fitted>
  </main>
}

// Who remains, and who is out.
import ../../src/board { Board, Entrant }
import ./face { Face }
import ./wording { standing_label }

pub view Standings(scene: Board) {
  live remaining = scene.entrants.filter(it => not is_gone(it))
  live gone = scene.entrants.filter(is_gone)

  <section class="standings">
    <h2>"Still in ({@remaining.size})"</h2>
    if scene.entrants.is_empty() { <p class="muted">"Nobody has been entered yet."</p> }
    <ul class="remaining">
      for entrant in @remaining {
        <Tile entrant={entrant}/>
      }
    </ul>
    if not @gone.is_empty() {
      <h2>"Out ({@gone.size})"</h2>
      <ul class="gone">
        for entrant in @gone { <Tile entrant={entrant}/> }
      </ul>
    }
  </section>
}

fn is_gone(entrant: Entrant) -> Bool { entrant.standing is :out(_) | :withdrawn }

view Tile(entrant: Entrant) {
  <li
    class.writing={entrant.is_writing}
    class.unsettled={entrant.is_appealing or entrant.standing is :at_risk | :making_up(_)}
  >
    <Face name={entrant.name} class="face"/>
    <div>
      <strong>{entrant.name}</strong>
      if caption(entrant) is some(words) { <small>{words}</small> }
    </div>
  </li>
}

fn caption(entrant: Entrant) -> Text? {
  if entrant.is_writing { return "At the board" }
  if entrant.standing is :still_in and not entrant.is_appealing {
    none
  } else {
    standing_label(entrant)
  }
}

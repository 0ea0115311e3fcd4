// The first screen lists a person's bees, and lets a teacher set up another.
import icons { Icon }
import router
import ../../src/account
import ../../src/bees { Summary }
import ./bee_layout { Progress }
import ./layout { Field, PlainLayout }

view Home() at "/" in PlainLayout {
  live my_bees = await Server.bees.mine()
  live is_teacher = await Server.account.is_teacher()

  <header>
    <hgroup>
      <h1>"Your bees"</h1>
      <p>"Hear a word, write it on the board, and be the last one standing."</p>
    </hgroup>
  </header>
  if @is_teacher { <NewBeeForm/> }
  if @my_bees.is_empty() {
    <p class="empty">
      <Icon name={icons.brush}/>
      if @is_teacher {
        "Name your first bee above. Then choose its students and its words."
      } else {
        "You aren't in a bee yet. It will appear here as soon as your teacher enters you."
      }
    </p>
  }
  <ul class="bee-cards">
    for bee in @my_bees { <BeeCard bee={bee}/> }
  </ul>
}

view NewBeeForm() {
  <form
    class="card one-line"
    on.submit={
      id = await Server.bees.create(form)
      form.reset()
      router.push("/bees/{id}")
    }
  >
    <Field label="Name a new bee" name="title" placeholder="Form 2 East, Term 1" required/>
    <button class="primary"><Icon name={icons.plus}/>"Set it up"</button>
  </form>
}

view BeeCard(bee: Summary) {
  <li>
    <a class="card" href="/bees/{bee.id}">
      <Progress bee={bee}/>
      <h2>{bee.title}</h2>
      <p class="muted">
        match bee.my_seat {
          :teacher => "{bee.entered.with_noun("contestant", "contestants")}"
          :judge => "You're the judge"
          :contestant => "You're competing, with {bee.teacher}"
        }
      </p>
    </a>
  </li>
}

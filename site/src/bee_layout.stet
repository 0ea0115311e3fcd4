// Goes around the screens of one bee.
import icons { Icon }
import ../../src/account
import ../../src/bees { Summary }
import ./bee_menu { BeeMenu }
import ./ending { ending_of }
import ./layout { AccountMenu, Brand, Layout, NavLink }
import ./wording { name_few }

pub view BeeLayout(id: Text, children: view()) at "/bees/{id}" in Layout {
  live account_name = await Server.account.my_name()
  live bee = await Server.bees.summary(id)

  // A bee calls people by their account's name, and adds a number only if they have a namesake.
  // Looking for the number wouldn't do, since a student's own name may end in one.
  live has_namesake = @bee.my_name != @account_name

  task live { await Server.follow_changes() }

  <title>{@bee.title}</title>
  <div class="shell">
    <header>
      <Brand/>
      <nav>
        <NavLink to="/bees/{id}"><Icon name={icons.presentation}/>"Live"</NavLink>
        <NavLink to="/bees/{id}/rounds"><Icon name={icons.table}/>"Rounds"</NavLink>
        <NavLink to="/bees/{id}/appeals">
          <Icon name={icons.scale}/>
          if @bee.appeals_waiting > 0 { "Appeals ({@bee.appeals_waiting})" } else { "Appeals" }
        </NavLink>
        if @bee.my_seat is :teacher {
          <NavLink to="/bees/{id}/students"><Icon name={icons.users}/>"Students"</NavLink>
          <NavLink to="/bees/{id}/words"><Icon name={icons.book_lock}/>"Words"</NavLink>
        }
      </nav>
      <AccountMenu name={@bee.my_name}/>
    </header>
    <main class="flow">
      <header>
        <hgroup>
          <h1>{@bee.title}</h1>
          <p>
            "With {@bee.teacher}"
            if @bee.judge is some(judge) { ", judged by {judge}" }
          </p>
          if @has_namesake {
            <p class="my-name">"You're " <strong>{@bee.my_name}</strong> " in this bee."</p>
          }
        </hgroup>
        <div class="row">
          <Progress bee={@bee}/>
          <a class="button ghost wide-only" href="/projector/{id}" target="_blank">
            <Icon name={icons.projector}/>"Projector"
          </a>
          if @bee.my_seat is :teacher { <BeeMenu key={id} bee={@bee}/> }
        </div>
      </header>
      children()
    </main>
  </div>
}

pub view Progress(bee: Summary) {
  match ending_of(bee.champions) {
    :won(champion) => {
      <span class="badge warning progress won">
        <Icon name={icons.trophy}/>"Won by {champion}"
      </span>
    }
    :shared(champions) => {
      <span class="badge warning progress won">
        <Icon name={icons.trophy}/>"Joint champions: {name_few(champions)}"
      </span>
    }
    :not_yet if bee.round == 0 => <span class="badge progress">"Getting ready"</span>
    :not_yet => {
      <span class="badge success progress">
        "Round {bee.round} · {bee.remaining} of {bee.entered} left"
      </span>
    }
  }
}

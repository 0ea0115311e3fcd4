import test_tabs { css, open_tab }
import server/scenarios
import ./account { join_by_form, joined, signed_in }
import ./main { play }
import ./people { invited }

with scenarios

test "only a teacher sets up a bee, and other teachers don't see it" {
  play(() => {
    (teacher, _) = invited("li", :teacher)
    _ = teacher.send(Server.bees.create("Form 2"))
    expect joined("amina").send(Server.bees.create("Mine")) fails e and e.kind is :forbidden
    expect signed_in("admin").send(Server.bees.mine()).is_empty()
  })
}

test "a teacher's bees are listed newest first" with test_tabs {
  play(() => {
    tab = signed_in("admin").open_tab("/")
    for title in ["Form 1", "Form 2"] {
      tab.type("Name a new bee", title)
      tab.click("Set it up")
      tab.visit("/")
    }

    expect tab.texts(css(".bee-cards h2")) == ["Form 2", "Form 1"]
  })
}

test "a new student is told to wait for their teacher, and can sign out" with test_tabs {
  play(() => {
    tab = open_tab("/")
    join_by_form(tab, "amina")
    expect tab.has_text(css("main"), "You aren't in a bee yet.") and not tab.is_visible("Set it up")
    tab.click("Your account")
    tab.click("Sign out")
    expect tab.is_visible("Sign in")
  })
}

// The list of a person's bees.
import test_tabs { css, open_tab }
import server/scenarios
import ../account { join_by_form, signed_in }
import ../main { play }

with scenarios, test_tabs

test "a teacher's bees are listed newest first" {
  play(() => {
    tab = signed_in("admin").open_tab("/")
    for title in ["Form 1", "Form 2"] {
      tab.type("Name a new bee", title)
      tab.click("Set it up")
      tab.visit("/")
    }

    expect tab.texts(css(".bee-cards h2")) == ["Form 2", "Form 1"]
  })
}

test "a new student is told to wait for their teacher, and can sign out" {
  play(() => {
    tab = open_tab("/")
    join_by_form(tab, "amina")
    expect tab.has_text(css("main"), "You aren't in a bee yet.") and not tab.is_visible("Set it up")
    tab.click("Your account")
    tab.click("Sign out")
    expect tab.is_visible("Sign in")
  })
}

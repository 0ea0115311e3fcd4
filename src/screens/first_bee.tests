// The example in README.md, step by step, so change the two together.
import test_tabs { css, open_tab }
import server/scenarios { wait }
import ../account { join_by_form, sign_in_by_form }
import ../main { play }

with scenarios, test_tabs

test "a newcomer gets from an empty server to a champion" {
  play(() => {
    judge = open_tab("/", browser: "private window")
    for name in ["Amina", "Baraka"] {
      join_by_form(judge, name)
      for label in ["Your account", "Sign out"] { judge.click(label) }
    }

    join_by_form(judge, "Juma")

    teacher = open_tab("/")
    sign_in_by_form(teacher, "admin", "a-password")
    teacher.type("Name a new bee", "Form 2")
    for label in ["Set it up", "Students", "Make Juma the judge"] { teacher.click(label) }
    for label in ["Select Amina", "Select Baraka", "Enter ticked students"] { teacher.click(label) }
    teacher.click("Words")
    teacher.type("One word on each line", "学校/學校, xue2xiao4, school\n朋友, peng2you5, friend")
    teacher.click("Add these words")

    wait(3s)
    judge.click(css(".bee-cards a"))
    for label in ["Live", "Begin round 1"] { teacher.click(label) }
    for (name, characters, verdict) in [("Amina", "学校", "Right"), ("Baraka", "朋友", "Wrong")] {
      teacher.click("Call {name} to the board")
      wait(3s)
      expect [teacher, judge].all(tab => tab.texts(css(".square")).join("") == characters)
      judge.click(verdict)
      wait(3s)
    }

    for label in ["Name Amina the champion", "End the bee"] { teacher.click(label) }
    wait(3s)
    expect teacher.is_visible("Won by Amina") and judge.is_visible("Won by Amina")
  })
}

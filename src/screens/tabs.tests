// What the scenes in this folder share. Each of its other files tests one screen.
import test_tabs { BrowserTab }
import ../classroom { Classroom }

pub fn open_desk(room: Classroom) -> BrowserTab { room.teacher.open_tab("/bees/{room.id}") }

pub fn open_projector(room: Classroom) -> BrowserTab {
  tab = room.teacher.open_tab("/projector/{room.id}")
  tab.resize(1280, 720)
  tab
}

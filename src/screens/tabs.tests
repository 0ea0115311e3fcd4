// Opens the screens of a classroom's bee.
import test_tabs { BrowserTab }
import ../classroom { Classroom, Pupil }

// The teacher's Live screen.
pub fn open_desk(room: Classroom) -> BrowserTab { room.teacher.open_tab("/bees/{room.id}") }

// The Live screen of a contestant or the judge.
pub fn open_live(room: Classroom, student: Pupil) -> BrowserTab {
  student.client.open_tab("/bees/{room.id}")
}

pub fn open_projector(room: Classroom) -> BrowserTab {
  tab = room.teacher.open_tab("/projector/{room.id}")
  tab.resize(1280, 720)
  tab
}

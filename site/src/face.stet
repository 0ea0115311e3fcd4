// A person's initials. They're always beside the name, so a screen reader skips them.
import avatar { Avatar }
import ../../share/direction

// A namesake's number isn't one of their initials.
pub view Face(name: Str, ...span) {
  <Avatar name={direction.plain(name).cut_text(" (").0} aria-hidden="true" .../>
}

// Keeps a name from changing how the text around it reads. A name goes into sentences, labels and
// questions as plain text, so this can't be left to the markup.

// A name that's written from the right is isolated, or two side by side would change places.
pub fn contained(name: Str) -> Text {
  shown = plain(name)
  for letter in shown.chars {
    if is_leftward(letter) { return "\u{2068}{shown}\u{2069}" }
  }

  shown
}

// Drops the marks that set a direction. A line break would end an isolate, so it becomes a space.
pub fn plain(name: Str) -> Text {
  var kept = ""
  for letter in name.chars {
    if is_direction_mark(letter) { continue }
    is_break = letter is '\u{0}'..='\u{1f}' | '\u{7f}'..='\u{9f}' | '\u{2028}' | '\u{2029}'
    kept.push_char(if is_break { ' ' } else { letter })
  }

  kept
}

// These have Unicode's property Bidi_Control.
fn is_direction_mark(letter: Char) -> Bool {
  letter is '\u{61c}' | '\u{200e}' | '\u{200f}' | '\u{202a}'..='\u{202e}' | '\u{2066}'..='\u{2069}'
}

// Unicode keeps these blocks for the scripts that are written from the right.
fn is_leftward(letter: Char) -> Bool {
  letter is '\u{590}'..='\u{8ff}' | '\u{fb1d}'..='\u{fdff}' | '\u{fe70}'..='\u{fefc}'
    | '\u{10800}'..='\u{10fff}' | '\u{1e800}'..='\u{1efff}'
}

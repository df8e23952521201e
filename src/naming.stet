// What a new name for a dog, a run or a person has to be. This isn't in the names' types, since
// those have to go on reading what's already saved.
import calls
import unicode

pub const cannot_be_seen: Literal = "Enter a name that can be seen."

pub const cannot_be_printed: Literal =
  "Enter a name with no line breaks, tabs, or other characters that can't be printed."

// `State.rules` refuses any such name as it's saved. This is for refusing one sooner.
pub fn check(name: Str) {
  if not is_visible(name) { fail calls.invalid(cannot_be_seen) }
  if not is_printable(name) { fail calls.invalid(cannot_be_printed) }
}

pub fn is_visible(name: Str) -> Bool {
  for c in name.chars {
    if not shows_nothing(c) { return true }
  }

  false
}

pub fn is_printable(name: Str) -> Bool {
  for c in name.chars {
    if unicode.category(c) is :control | :line_separator | :paragraph_separator { return false }

    // These change the direction of the text that follows them.
    if c is '\u{202A}'..='\u{202E}' | '\u{2066}'..='\u{2069}' { return false }
  }

  true
}

fn shows_nothing(c: Char) -> Bool {
  match c {
    // Unicode doesn't call these spaces or ignorable, but they're drawn as nothing.
    '\u{2800}' => true                 // An empty Braille cell
    '\u{FFF9}'..='\u{FFFC}' => true    // Markers for annotations and objects
    '\u{13430}'..='\u{13442}' => true  // Joiners and blanks for hieroglyphs
    '\u{16FE4}' | '\u{1D159}' => true  // A Khitan filler, and a musical note with no head
    else => c.is_space() or c.is_unsafe_to_print() or unicode.is_default_ignorable(c)
  }
}

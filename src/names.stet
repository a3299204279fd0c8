// Which names look alike, and so may stand for the same thing.
import unicode

// Two names have the same key if they differ only in case, in invisible characters, or in whether
// an accented letter is one character or several.
pub fn key(name: Str) -> Text {
  // The invisible characters go first, since one can keep a letter apart from its accent.
  var visible = ""
  for c in name.chars {
    if not unicode.is_default_ignorable(c) { visible.push_char(c) }
  }

  unicode.name_key(visible)
}

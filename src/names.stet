// Products, vans and people are told apart by their names alone, so no two may read the same.
import unicode

// Names have the same key if they differ only in capitals, in the width of their spaces, or in
// characters that aren't drawn.
pub fn key(name: Str) -> Text {
  var shown = ""
  for char in name.chars {
    if char.is_space() {
      if not shown.ends_with(" ") { shown.push(' ') }
    } else if not unicode.is_default_ignorable(char) {
      shown.push_char(char)
    }
  }

  unicode.name_key(shown)
}

// A field for a number of packs is tied to a Figure, which keeps whatever was typed. A `Count?`
// would be none for text that doesn't read, just as for a blank, and the next press would wipe that
// text.
import editing { Draft }
import ../../../share/packs { Count }

pub type Figure = Draft<Count?>

pub fn is_mistyped(figure: Figure) -> Bool {
  figure.value() is none and not figure.text().is_blank()
}

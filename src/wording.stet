// What the staff may write as a name, an address, a title or a reason.
import unicode

const empty_braille_cell = '\u{2800}'  // Unicode counts it as a symbol.

// Whether printing this would leave any mark on the page.
pub fn is_visible(text: Str) -> Bool {
  text.chars.any(c => {
    unicode.is_printable(c)
      and not c.is_space()
      and not unicode.is_default_ignorable(c)
      and c != empty_braille_cell
  })
}

// What the staff may write as a name, an address, a title, a reason or a reference, and when two
// spellings count as the same.
import text_search
import unicode
import ./state { Address, Name, Note, Reference }

// These are stricter than the stored types, which still have to read rows that were saved blank.
pub type NewName = Name where is_visible(it), "can't be blank"
pub type NewAddress = Address where is_visible(it), "can't be blank"
pub type NewReference = Reference where is_visible(it), "can't be blank"
pub type Reason = Note where is_visible(it)

// An address as it's sent, which may have Windows line endings.
pub type SentAddress = Text
  where Address.of(with_line_feeds(it)) is not none,
    "must be text of up to 500 bytes that isn't blank, with no control characters but line endings",
    is_visible(with_line_feeds(it)), "can't be blank"

pub fn address_to_save(sent: SentAddress) -> NewAddress { with_line_feeds(sent) }

fn with_line_feeds(text: Str) -> Text { text.replace("\r\n", "\n") }

const empty_braille_cell = '\u{2800}'  // Unicode counts it as a symbol.

// Whether printing this would leave any mark on the page.
pub fn is_visible(text: Str) -> Bool { text.chars.any(c => leaves_a_mark(c)) }

fn leaves_a_mark(c: Char) -> Bool {
  unicode.is_printable(c)
    and not c.is_space()
    and not unicode.is_default_ignorable(c)
    and c != empty_braille_cell
}

// Names are searched by this. Invisible characters go first, since one could keep a letter from
// composing, or split a run of spaces.
pub fn search_key(text: Str) -> Text {
  // A search may go through every name, and most have nothing to drop.
  if text.bytes.all(b => b is ' '..='~') and not text.contains("  ") { return fold(text) }

  var shown = ""
  for c in text.chars {
    if c.is_space() { shown.push(' ') } else if leaves_a_mark(c) { shown.push_char(c) }
  }

  fold(shown).words().list().join(" ")
}

// References are matched by this, which drops their spaces too.
pub fn reference_key(text: Str) -> Text {
  var marks = ""
  for c in text.chars {
    if leaves_a_mark(c) { marks.push_char(c) }
  }

  fold(marks)
}

// Drops case and accents. That needs Korean and Japanese to be composed, as `name_key` does.
fn fold(text: Str) -> Text { text_search.fold(unicode.name_key(text)) }

// Compares names as a driver would see them.
import unicode

// Whether a driver would take these for one name. Case and spacing don't tell trains apart.
pub fn read_alike(one: Str, other: Str) -> Bool { one == other or name_key(one) == name_key(other) }

fn name_key(name: Str) -> Text { unicode.name_key(as_seen(name)) }

// A name without the characters that show nothing, and with one ordinary space between its words.
// An accent is joined to its letter, however it was typed.
pub fn as_seen(name: Str) -> Text {
  var shown = ""
  for it in name.chars {
    if it.is_space() or it == braille_blank {
      shown.push(' ')
    } else if not shows_nothing(it) {
      shown.push_char(it)
    }
  }

  unicode.nfc(shown.words().list().join(" "))
}

const braille_blank: Char = '\u{2800}'

// The last few mark where pasted text had an annotation or a picture.
fn shows_nothing(it: Char) -> Bool {
  unicode.is_default_ignorable(it)
    or unicode.category(it) == :control
    or it is '\u{fff9}'..='\u{fffc}'
}

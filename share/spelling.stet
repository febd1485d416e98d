// How the names of owners and tracts are compared.
import unicode

const braille_blank = '\u{2800}'  // It shows as a space, though Unicode calls it a symbol.

// Names have the same look if they differ only in capitals, spaces, characters that don't show or
// the shape of an apostrophe. A space between two digits counts, since Lot 1 12 isn't Lot 11 2.
pub fn look_of(name: Str) -> Text {
  var look = "", is_after_digit = false, is_after_space = false
  for letter in unicode.name_key(name).chars {
    if letter.is_space() or letter == braille_blank {
      is_after_space = true
    } else if not is_unseen(letter) {
      is_digit = unicode.is_digit(letter)
      if is_digit and is_after_digit and is_after_space { look.push(' ') }
      look.push_char(if is_apostrophe(letter) { '\'' } else { letter })
      is_after_digit = is_digit
      is_after_space = false
    }
  }

  // What was dropped may have stood between a letter and its accent.
  unicode.name_key(look)
}

fn is_unseen(letter: Char) -> Bool {
  unicode.is_default_ignorable(letter) or unicode.category(letter) is :control
}

fn is_apostrophe(letter: Char) -> Bool {
  letter is '\'' | '‘' | '’' | 'ʻ' | 'ʼ' | '´' | '`' | '′' | 'ꞌ' | 'Ꞌ'
}

// This tells apart two saved names that have the same look. Spaces at either end don't count, and
// nor does whether an accent was typed apart from its letter.
pub fn is_spelled_as(name: Str, saved: Str) -> Bool {
  unicode.nfc(unicode.trim(name)) == unicode.nfc(unicode.trim(saved))
}

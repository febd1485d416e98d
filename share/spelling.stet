// How the names of owners and tracts are compared.
import unicode

// Names have the same look if they differ only in capitals, spacing, the shape of an apostrophe or
// characters that don't show.
pub fn look_of(name: Str) -> Text {
  var visible = ""
  for letter in name.chars {
    if unicode.is_default_ignorable(letter) { continue }
    visible.push_char(if letter is '‘' | '’' | 'ʻ' | 'ʼ' { '\'' } else { letter })
  }

  unicode.name_key(unicode.words(visible).join(" "))
}

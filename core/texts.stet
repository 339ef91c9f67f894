// Puts text into the forms in which values, masks and details are compared.

import unicode

// Drops what pasted text often carries: spaces at its ends, and invisible characters.
pub fn tidy(text: Str) -> Text {
  var visible = ""
  for c in text.chars {
    if not unicode.is_default_ignorable(c) { visible.push_char(c) }
  }

  unicode.trim(visible)
}

// A letter and its accents are one character, so that they're shown or hidden together.
pub fn lowercase_characters(text: Str) -> List<Text> {
  normal = lowercase(text)
  unicode.graphemes(normal).map(grapheme => "{grapheme}")
}

// Texts that differ only in case or normal form come out equal. Folding joins the letters that
// share a capital, such as σ and ς, but leaves a few in upper case.
pub fn lowercase(text: Str) -> Text {
  unicode.nfc(unicode.lower_simple(unicode.fold_simple(unicode.nfc(text))))
}

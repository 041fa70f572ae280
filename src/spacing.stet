// Drops what a reader can't see in a cell or a name. An unseen character is one that Unicode calls
// default-ignorable, such as a zero-width space, a direction mark or a byte order mark.
//
// Use these in place of `unicode.trim` and `Str.is_blank`, which miss most unseen characters.

import unicode

pub fn is_padding(character: Char) -> Bool {
  character.is_space() or unicode.is_default_ignorable(character)
}

pub fn trim(text: Str) -> Str { unicode.trim_where(text, character => is_padding(character)) }

pub fn is_blank(text: Str) -> Bool {
  claim result == every character in text.chars {
    character.is_space() or unicode.is_default_ignorable(character)
  }

  text.chars.all(character => is_padding(character))
}

// Returns the name as it reads, with no unseen characters, and one plain space between its words.
pub fn tidy(name: Str) -> Text {
  seen = unicode.split_where(name, character => unicode.is_default_ignorable(character)).join("")
  unicode.words(seen).join(" ")
}

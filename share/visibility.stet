import unicode

const blank_braille: Char = '\u{2800}'

// Whether a name or a reason has anything in it that a reader could see.
pub fn is_visible(text: Str) -> Bool { text.chars.any(char => not is_hidden(char)) }

fn is_hidden(char: Char) -> Bool {
  is_control = char is '\u{0}'..='\u{1f}' | '\u{7f}'..='\u{9f}'
  char.is_space() or is_control or unicode.is_default_ignorable(char) or char == blank_braille
}

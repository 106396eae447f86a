import unicode

// What a test runner calls a test, and so its line in the skip list.
pub fn full_name(suite: Str, name: Str) -> Text {
  if suite.is_blank() { one_line(name) } else { "{one_line(suite)} > {one_line(name)}" }
}

// Two names are one test's if they have the same key. It's the line without its capitals, so it's
// for comparing, and never for showing.
pub fn match_key(suite: Str, name: Str) -> Text { unicode.name_key(full_name(suite, name)) }

fn one_line(text: Str) -> Text {
  unicode.split_where(unicode.trim(text), is_line_break).join(" ")
}

fn is_line_break(char: Char) -> Bool { char is '\n'..='\r' | '\u{85}' | '\u{2028}' | '\u{2029}' }

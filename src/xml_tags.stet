// Reads an XML document's tags, and checks that the whole of it is well-formed. It skips a DOCTYPE,
// so it loads no file, and knows no entities but XML's own five.
import scan { ParseError, Scanner }

// An empty element's tag gives an `open` and then a `close`.
pub type Tag = open(name: Str, attributes: Map<Text, Text>) | close

const spaces = ascii_set(" \t\r\n")
const text_ends = ascii_set("<&]")
const value_ends = ascii_set("\"'<&\t\r\n")

// Calls `visit` with each tag in turn. It may fail after some have been visited.
pub fn each_tag(text: Str, visit: fn(Tag)) fails ParseError {
  var s = scan.new(text), open = List<Str>()
  _ = s.eat_chars_while(is_allowed)
  if not s.is_at_end() { fail s.error("XML doesn't allow this character") }

  s = scan.new(text)
  skip_prolog(edit s)
  loop {
    if not open.is_empty() and s.eat("</") {
      if open.pop() != name(edit s) { fail problem(s, "this tag doesn't close the open element") }
      s.skip_while(spaces)
      need(edit s, ">")
      visit(:close)
    } else {
      need(edit s, "<")
      element = name(edit s)
      visit(:open(element, attributes(edit s)))
      if s.eat("/") { visit(:close) } else { open.push(element) }
      need(edit s, ">")
    }

    if open.is_empty() { break }
    skip_content(edit s)
  }

  skip_asides(edit s)
  if not s.is_at_end() { fail s.error("there's more after the root element") }
}

fn is_allowed(char: Char) -> Bool {
  char is '\t' | '\n' | '\r' | ' '..='\u{fffd}' | '\u{10000}'..='\u{10ffff}'
}

fn problem(s: Scanner, message: Str) -> ParseError {
  s.error(if s.is_at_end() { "the document ends too soon" } else { message })
}

fn need(edit s: Scanner, wanted: Str) {
  if not s.eat(wanted) { fail problem(s, "expected {wanted}") }
}

// ## Tags

// Unlike XML, this takes every character beyond ASCII for a letter.
fn name(edit s: Scanner) -> Str {
  if not (s.peek() is some(first) and starts_name(first)) { fail problem(s, "expected a name") }
  s.eat_chars_while(char => starts_name(char) or char is '0'..='9' | '-' | '.')
}

fn starts_name(char: Char) -> Bool { char is 'a'..='z' | 'A'..='Z' | '_' | ':' or char > '\u{7f}' }

fn attributes(edit s: Scanner) -> Map<Text, Text> {
  var found = Map<Text, Text>()
  while not s.eat_while(spaces).is_empty() and s.peek_byte() is not some('/' | '>') {
    key = name(edit s)
    if found.has(key) { fail problem(s, "the tag already has this attribute") }
    s.skip_while(spaces)
    need(edit s, "=")
    s.skip_while(spaces)
    found[key] = quoted_value(edit s)
  }

  found
}

fn quoted_value(edit s: Scanner) -> Text {
  (quote, other) = if s.rest.starts_with("'") { ("'", "\"") } else { ("\"", "'") }
  need(edit s, quote)
  var value = ""
  loop {
    value.add(s.eat_until_one_of(value_ends))
    if s.eat(other) {
      value.add(other)
    } else if s.eat("&") {
      value.push_char(reference(edit s))
    } else if s.eat("\r\n") or s.eat("\r") or s.eat("\n") or s.eat("\t") {
      value.add(" ")
    } else {
      need(edit s, quote)
      return value
    }
  }
}

// Reads what follows an `&`.
fn reference(edit s: Scanner) -> Char {
  start = s.offset()
  char = character_for(s.eat_until(';'))
    else fail s.error_at(start, "expected a character's name or number after &")
  need(edit s, ";")
  char
}

fn character_for(reference: Str) -> Char? {
  match reference {
    "lt" => '<'
    "gt" => '>'
    "amp" => '&'
    "apos" => '\''
    "quot" => '"'
    else => {
      number = try reference.strip_prefix("#")
      code = if number.strip_prefix("x") is some(hex) {
        hex.parse_digits(16)
      } else {
        number.parse_digits(10)
      }

      char = try Char.of(try u32.of(try code))
      if is_allowed(char) { char } else { none }
    }
  }
}

// ## What's between the tags

fn skip_prolog(edit s: Scanner) {
  if s.eat("<?") and name(edit s) == "xml" { skip_past(edit s, "?>") } else { s = scan.new(s.text) }
  skip_asides(edit s)
  if s.eat("<!DOCTYPE") {
    skip_doctype(edit s)
    skip_asides(edit s)
  }
}

const doctype_marks = ascii_set("\"'<>")

// A DOCTYPE may have declarations in it, each in angle brackets of its own.
fn skip_doctype(edit s: Scanner) {
  var depth = 1
  while depth > 0 {
    _ = s.eat_until_one_of(doctype_marks)
    if skip_aside(edit s) { continue }
    match s.next() {
      some('"') => skip_past(edit s, "\"")
      some('\'') => skip_past(edit s, "'")
      some('<') => depth += 1
      some(_) => depth -= 1
      none => need(edit s, ">")
    }
  }
}

// Stops at the next tag.
fn skip_content(edit s: Scanner) {
  loop {
    _ = s.eat_until_one_of(text_ends)
    if s.rest.starts_with("]]>") { fail s.error("there's no CDATA section to end") }
    if s.eat("&") {
      _ = reference(edit s)
    } else if s.eat("<![CDATA[") {
      skip_past(edit s, "]]>")
    } else if not s.eat("]") and not skip_aside(edit s) {
      return
    }
  }
}

fn skip_asides(edit s: Scanner) {
  s.skip_while(spaces)
  while skip_aside(edit s) { s.skip_while(spaces) }
}

// Skips a comment or a processing instruction, and returns whether there was one.
fn skip_aside(edit s: Scanner) -> Bool {
  if s.eat("<!--") {
    skip_past(edit s, "--")
    need(edit s, ">")
  } else if s.eat("<?") {
    if name(edit s).equals_no_case_ascii("xml") { fail problem(s, "<?xml has to come first") }
    if s.eat_while(spaces).is_empty() { need(edit s, "?>") } else { skip_past(edit s, "?>") }
  } else {
    return false
  }

  true
}

fn skip_past(edit s: Scanner, end: Str) {
  _ = s.eat_until_text(end)
  need(edit s, end)
}

// ## Encodings

// Returns none unless the document is in UTF-8, in UTF-16 with its byte order mark, or in
// ISO-8859-1 and says so.
pub fn decoded(document: [u8]) -> Text? {
  if document.strip_prefix([0xff, 0xfe]) is some(rest) { return from_utf16(rest, it => it.le16(0)) }
  if document.strip_prefix([0xfe, 0xff]) is some(rest) { return from_utf16(rest, it => it.be16(0)) }
  declaration = document.cut('>').0.lower_ascii()
  if declaration.starts_with("<?xml")
      and (declaration.contains("'iso-8859-1'") or declaration.contains(`"iso-8859-1"`)) {
    return Text.from_latin1(document)
  }

  Text(try (document.strip_prefix("\u{feff}") else document).utf8())
}

fn from_utf16(bytes: [u8], unit_of: fn([u8]) -> u16?) -> Text? {
  var units = List<u16>()
  for pair in bytes.chunks(2) { units.push(try unit_of(pair)) }
  text = Text.from_utf16(units)

  // Half of a surrogate pair would have been replaced.
  if text.to_utf16() == units { text } else { none }
}

// The quoted strings of a PO file, which have C's escapes.

const named_escapes: List<(u8, u8)> = [
  ('"', '"'),
  ('\\', '\\'),
  ('n', '\n'),
  ('t', '\t'),
  ('r', '\r'),
  ('a', 7),
  ('b', 8),
  ('v', 11),
  ('f', 12),
]

// Returns the text in quotes, on one line.
pub fn quote(text: Str) -> Text {
  var quoted = "\""
  for char in text.chars {
    code = Int(char)
    if named_escapes.first_where(((_, byte)) => byte == code) is some((letter, _)) {
      quoted.add("\\{Char(letter)}")
    } else if code < 32 or code == 127 {
      quoted.add("\\{code.to_radix(8, 3)}")
    } else {
      quoted.push_char(char)
    }
  }

  quoted + "\""
}

// Returns what one or more quoted strings hold, or none if there's anything else in `text`. It's
// bytes, since escapes may spell a character that goes on in the next line's string.
pub fn unquote(text: Str) -> List<u8>? {
  var contents = List<u8>(), rest = text.bytes.trim()
  loop {
    rest = try rest.strip_prefix("\"")
    while try rest.first() != '"' {
      (byte, size) = if rest[0] == '\\' { try read_escape(rest) } else { (rest[0], 1) }
      contents.push(byte)
      rest = rest[size..]
    }

    rest = rest[1..].trim_start()
    if rest.is_empty() { return contents }
  }
}

// Returns the byte that the escape at the start of `text` stands for, and the escape's size.
fn read_escape(text: [u8]) -> (u8, Int)? {
  letter = try text.get(1)
  if named_escapes.first_where(((name, _)) => name == letter) is some((_, byte)) {
    return (byte, 2)
  }

  if letter is '\'' | '?' { return (letter, 2) }

  (radix, start, candidates) = if letter == 'x' {
    (16, 2, text[2..])
  } else {
    (8, 1, text[1..].first_items(3))
  }

  size = candidates.find_where(digit => digit.to_digit(radix) is none) else candidates.size
  (try u8.of(try candidates[..size].parse_digits(radix)), start + size)
}

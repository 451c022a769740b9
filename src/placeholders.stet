// Reads the placeholders in a text, in either of Python's two styles.
import scan { Scanner }
import ./catalog { Wording }

pub table Style | flag: Str             | opt_out_flag: Str {
  percent       | "python-format"       | "no-python-format"
  brace         | "python-brace-format" | "no-python-brace-format"
}

// An unnamed placeholder's name is empty. Its ending is all that follows, such as .2f or !r}.
pub type Piece = plain(Text) | placeholder(name: Text, ending: Text)

const name_chars =
  ascii_set_where(c => c is 'a'..='z' | 'A'..='Z' | '0'..='9' | '_' | '.' | '[' | ']')

const digits = ascii_set("0123456789")
const width_chars = ascii_set("0123456789#+-")
const percent_letters = ascii_set("diouxXeEfFgGcrsa")
const braces = ascii_set(`{}`)

// Whether a message's text and any plural are both valid in this style, and either has a
// placeholder.
pub fn Style.is_used_by(self, wording: Wording) -> Bool {
  @read_both(wording) is some(pieces) and pieces.any(piece => piece is :placeholder(_, _))
}

// Returns the pieces of a message's text and then of any plural, or none if either isn't valid.
pub fn Style.read_both(self, wording: Wording) -> List<Piece>? {
  var pieces = try @read(wording.key.id)
  if wording.plural is some(plural) { pieces.append(try @read(plural)) }
  pieces
}

// Returns none if the text isn't valid in this style.
pub fn Style.read(self, text: Str) -> List<Piece>? {
  // Nothing is lost or respelled.
  claim if result is some(pieces) { spelling(self, pieces) == text.bytes }

  var pieces = List<Piece>(), scanner = scan.new(text)
  while not scanner.is_at_end() {
    invariant spelling(self, pieces) + scanner.rest.bytes == text.bytes

    pieces.push(try match self {
      :percent => percent_piece(edit scanner)
      :brace => brace_piece(edit scanner)
    })
  }

  has_unnamed = pieces.any(piece => piece is :placeholder("", _))
  if has_unnamed and pieces.any(piece => @rules_out_unnamed(piece)) { return none }
  pieces
}

fn Style.rules_out_unnamed(self, piece: Piece) -> Bool {
  piece is :placeholder(name, _)
    and not name.is_empty()
    and (self is :percent or name[0].is_digit())
}

fn percent_piece(edit scanner: Scanner) -> Piece? {
  claim if result is some(piece) {
    piece_spelling(:percent, piece) + scanner.rest.bytes == old scanner.rest.bytes
  }

  if scanner.eat("%%") { return :plain("%%") }
  if not scanner.eat("%") { return :plain(scanner.eat_until('%')) }

  var name = ""
  if scanner.eat("(") {
    name = scanner.eat_while(name_chars)
    if name.is_empty() or not scanner.eat(")") { return none }
  }

  after_name = scanner.rest
  scanner.skip_while(width_chars)
  if scanner.eat(".") and scanner.eat_while(digits).is_empty() { return none }
  if not percent_letters.has(try scanner.peek_byte()) { return none }
  _ = scanner.next()
  :placeholder(name, after_name[..after_name.size - scanner.remaining()])
}

fn brace_piece(edit scanner: Scanner) -> Piece? {
  claim if result is some(piece) {
    piece_spelling(:brace, piece) + scanner.rest.bytes == old scanner.rest.bytes
  }

  if scanner.eat(`{{`) { return :plain(`{{`) }
  if scanner.eat(`}}`) { return :plain(`}}`) }
  if scanner.eat(`}`) { return none }
  if not scanner.eat(`{`) { return :plain(scanner.eat_until_one_of(braces)) }

  name: Text = scanner.eat_while(name_chars)
  after_name = scanner.rest
  _ = scanner.eat("!r") or scanner.eat("!s") or scanner.eat("!a")
  if scanner.eat(":") { _ = scanner.eat_until_one_of(braces) }
  if not scanner.eat(`}`) { return none }
  :placeholder(name, after_name[..after_name.size - scanner.remaining()])
}

// Returns a text with the names left out of its placeholders, in each style that it's valid in.
pub fn without_names(take text: Text) -> Text {
  for style in Style.all {
    pieces = style.read(text) else continue
    text = style.write(pieces.map(piece => piece.with_name("")))
  }

  text
}

pub fn Piece.with_name(self, name: Str) -> Piece {
  if self is :placeholder(_, ending) { :placeholder(name, ending) } else { self }
}

pub fn Style.write(self, pieces: [Piece]) -> Text {
  claim result.bytes == spelling(self, pieces)

  var text = ""
  for piece in pieces {
    match piece {
      :plain(plain) => text.add(plain)
      :placeholder(name, ending) if self is :brace => text.add("\{{name}{ending}")
      :placeholder("", ending) => text.add("%{ending}")
      :placeholder(name, ending) => text.add("%({name}){ending}")
    }
  }

  text
}

pub spec fn spelling(style: Style, pieces: [Piece]) -> [u8] {
  pieces.flat_map(piece => piece_spelling(style, piece))
}

spec fn piece_spelling(style: Style, piece: Piece) -> [u8] {
  match piece {
    :plain(text) => text.bytes
    :placeholder(name, ending) if style is :brace => ['{'] + name.bytes + ending.bytes
    :placeholder("", ending) => ['%'] + ending.bytes
    :placeholder(name, ending) => ['%', '('] + name.bytes + [')'] + ending.bytes
  }
}

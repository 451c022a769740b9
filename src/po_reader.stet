// Reads a PO file. Whatever it doesn't understand is refused, since skipping it could lose a
// translation when the file is written back.
part proofs/po_reader

import ./catalog { Catalog, Entry, Message, MessageKey, Translation, Wording, header_key }
import ./po_writer { unused_form_prefix }
import ./quoting { unquote }
import ./rules

pub table Problem | message: Str {
  not_utf8        | "this isn't UTF-8 (msgconv -t UTF-8 converts a catalog)"
  lone_cr         | "a comment has a CR in it, but a line has to end with LF or CR LF"
  joined_flag     | "a flag can't have a backslash, which gettext may join to the next line"
  bad_string      | "expected a string in quotes, with C's escapes"
  nul             | "a string can't have a NUL, since gettext would end it there"
  stray_string    | "this string has no keyword before it"
  bad_entry       | "an entry is [msgctxt] msgid msgstr, or [msgctxt] msgid msgid_plural msgstr[0] msgstr[1] ..."
  partly_retired  | "only some lines of this entry begin with #~"
  retired_header  | "the header can't be retired"
  duplicate       | "this message already has an entry"
}

pub data Malformed { line: Int, problem: Problem }

// A line that isn't blank, without its #~ if it had one.
data Line { number: Int, text: Text, is_retired: Bool }

// The lines of one entry.
data Block { comments: List<Line> = [], code: List<Line> = [] }

// A keyword, and the strings that follow it.
data Field { line: Int, keyword: Text, contents: List<u8> }

pub fn read(file: [u8]) -> Catalog {
  // No block is skipped or overwritten, and each keeps all that's in it.
  claim if succeeds {
    every block in blocks_of(lines_of(file)) { has_block(result, block) }
  }

  claim if succeeds {
    entry_count(result) == blocks_of(lines_of(file)).count(block => block.code.size > 0)
  }

  // Gettext ends a string at a NUL, so it would take a catalog with one to say something else.
  claim if succeeds { has_no_nul(result) }

  var catalog = Catalog {}
  blocks = blocks_of(lines_of(file))
  for at, block in blocks {
    invariant every done in blocks[..at] { has_block(catalog, done) }
    invariant entry_count(catalog) == blocks[..at].count(done => done.code.size > 0)

    first = block.code.first() else {
      catalog.closing_comments = block.comments.map(line => line.text)
      continue
    }

    (key, entry) = read_entry(block)
    if key == header_key and entry.is_retired { refuse(first.number, :retired_header) }

    earlier = if key == header_key {
      replace(edit catalog.header, entry)
    } else {
      catalog.entries.put(key, entry)
    }

    if earlier is not none { refuse(first.number, :duplicate) }
  }

  catalog
}

fn refuse(line: Int, problem: Problem) { fail Malformed { line, problem } }

fn lines_of(file: [u8]) -> List<Line> {
  // Every line that has anything on it is kept, in order.
  claim if succeeds {
    result.map(line => line.text.bytes) == filled_lines(raw_lines(file))
  }

  var lines = List<Line>()
  for index, bytes in (file.strip_prefix("\u{feff}") else file).split('\n').list() {
    invariant lines.map(line => line.text.bytes) == filled_lines(raw_lines(file)[..index])

    whole = bytes.trim().utf8() else fail Malformed { line: index + 1, problem: :not_utf8 }
    var text = whole
    while text.strip_prefix("#~") is some(rest) {
      invariant unmarked(text) == unmarked(whole) and text.size <= whole.size
      invariant (text.size < whole.size) or text == whole
      invariant text == whole or whole.starts_with("#~")

      text = rest.trim_start()
    }

    if text.is_empty() { continue }

    // A retired entry's #| lines begin with #~|.
    is_retired = text.size < whole.size
    restored = if is_retired and text.starts_with("|") { "#" } else { "" }
    line = Line { number: index + 1, text: restored + text, is_retired }

    // An editor shows what follows a CR as more lines, which could be whole entries.
    if line.text.starts_with("#") and line.text.has('\r') { refuse(line.number, :lone_cr) }
    if flags_in(line.text) is some(flags) and flags.has('\\') { refuse(line.number, :joined_flag) }
    lines.push(line)
  }

  lines
}

fn flags_in(line: Str) -> Str? { line.strip_prefix("#,") else line.strip_prefix("#!") }

// Blank lines mean nothing in PO. An entry ends where its msgstr fields do.
fn blocks_of(take lines: List<Line>) -> List<Block> {
  // Every line goes into one block, in order, and only the last block can be just comments.
  claim result.flat_map(block => block.code) == (old lines).filter(line => not is_comment(line))
  claim result.flat_map(block => block.comments) == (old lines).filter(line => is_comment(line))
  claim every index in 0..result.size - 1 { result[index].code.size > 0 }

  var blocks = List<Block>(), block = Block {}, has_msgstr = false
  for at, line in take lines {
    invariant blocks.flat_map(done => done.code) + block.code
      == (old lines)[..at].filter(done => not is_comment(done))
    invariant blocks.flat_map(done => done.comments) + block.comments
      == (old lines)[..at].filter(done => is_comment(done))
    invariant every done in blocks { done.code.size > 0 }
    invariant if has_msgstr { block.code.size > 0 }

    is_msgstr = line.text.starts_with("msgstr")
    if has_msgstr and not is_msgstr and not line.text.starts_with("\"") {
      blocks.push(replace(edit block, Block {}))
      has_msgstr = false
    }

    if is_msgstr { has_msgstr = true }
    if line.text.starts_with("#") { block.comments.push(line) } else { block.code.push(line) }
  }

  blocks.push(block)
  blocks
}

fn read_entry(block: Block) -> (MessageKey, Entry) {
  require not block.code.is_empty()
  claim if succeeds { has_strings(block, result.0, result.1) }
  claim if succeeds { not strings_on(block.code).has(0) }
  claim if succeeds { has_comments(block.comments, result.1.translation) }

  first = block.code[0]
  if block.code.first_where(line => line.is_retired != first.is_retired) is some(odd) {
    refuse(odd.number, :partly_retired)
  }

  var fields = fields_of(block.code)
  wording = take_wording(edit fields, first.number)
  var forms = List<Text>()
  loop {
    invariant wording_text(wording) + joined(forms) + contents_of(fields.items())
      == strings_on(block.code)

    keyword = if wording.plural is none { "msgstr" } else { "msgstr[{forms.size}]" }
    forms.push(take_field(edit fields, keyword) else break)
    if wording.plural is none { break }
  }

  refuse_any(fields)
  if forms.is_empty() { refuse(first.number, :bad_entry) }

  var entry = Entry {
    message: Message { plural: wording.plural },
    translation: Translation { forms, made_for: read_previous_wording(block.comments) },
    is_retired: first.is_retired,
  }

  for at, comment in block.comments {
    invariant has_comments(block.comments[..at], entry.translation)

    add_comment(edit entry, comment)
  }

  (wording.key, entry)
}

fn read_previous_wording(comments: [Line]) -> Wording? {
  lines = comments.filter_map(line => {
    Line { ..line, text: (try line.text.strip_prefix("#|")).trim_start() }
  })

  first = try lines.first()
  var fields = fields_of(lines)
  wording = take_wording(edit fields, first.number)
  refuse_any(fields)
  wording
}

fn add_comment(edit entry: Entry, line: Line) {
  claim entry.translation.forms == old entry.translation.forms
  claim entry.message.plural == old entry.message.plural
  claim entry.translation.comments == old entry.translation.comments + comment_on(line)
  claim entry.translation.unused_forms == match unused_form_in(line.text) {
    some(form) => old entry.translation.unused_forms + [form]
    none => old entry.translation.unused_forms
  }

  claim entry.translation.needs_review
    == (old entry.translation.needs_review or is_fuzzy(line.text))

  comment = line.text
  if comment.strip_prefix("#.") is some(note) {
    entry.message.notes.push(note.trim_prefix(" "))
  } else if comment.strip_prefix("#:") is some(references) {
    for reference in references.words() { entry.message.references.push(reference) }
  } else if flags_in(comment) is some(flags) {
    // Gettext also takes a space or a vertical tab to end a flag, but one like "range: 1..5" has to
    // stay whole.
    for flag in flags.replace("\u{b}", " ").split(',') {
      if flag.words().has("fuzzy") { entry.translation.needs_review = true }
      name = flag.words().filter(word => word != "fuzzy").join(" ")
      if not name.is_empty() { entry.translation.flags.push(name) }
    }
  } else if unused_form_in(comment) is some(form) {
    entry.translation.unused_forms.push(form)
  } else if not comment.starts_with("#|") {
    entry.translation.comments.push(comment.trim_prefix("#"))
  }
}

fn unused_form_in(comment: Str) -> Text? {
  claim if result is some(form) {
    comment.strip_prefix(unused_form_prefix) is some(quoted) and unquote(quoted) == form.bytes
  }

  (try unquote(try comment.strip_prefix(unused_form_prefix))).into_text()
}

fn fields_of(lines: [Line]) -> Deque<Field> {
  claim if succeeds { contents_of(result.items()) == strings_on(lines) }
  claim if succeeds { not strings_on(lines).has(0) }

  var fields = Deque<Field>()
  for at, line in lines {
    invariant contents_of(fields.items()) == strings_on(lines[..at])
    invariant not strings_on(lines[..at]).has(0)

    keyword = line.text.cut('"').0
    contents = string_on(line) else fail Malformed { line: line.number, problem: :bad_string }
    if contents.has(0) { refuse(line.number, :nul) }

    spec earlier = fields.items()
    if keyword.is_empty() {
      edit field = fields.last() else fail Malformed { line: line.number, problem: :stray_string }
      field.contents.extend(contents)
      proof last_is_continued(earlier, fields.items(), contents)
    } else {
      fields.push_back(Field { line: line.number, keyword: keyword.trim(), contents })
    }
  }

  fields
}

// Returns what's in the quotes after the line's keyword, if it has one.
fn string_on(line: Line) -> List<u8>? { unquote(line.text.trim_prefix(line.text.cut('"').0)) }

fn take_wording(edit fields: Deque<Field>, line: Int) -> Wording {
  claim if succeeds {
    wording_text(result) + contents_of(fields.items()) == contents_of((old fields).items())
  }

  context = take_field(edit fields, "msgctxt")
  id = take_field(edit fields, "msgid") else fail Malformed { line, problem: :bad_entry }
  Wording { key: MessageKey { context, id }, plural: take_field(edit fields, "msgid_plural") }
}

// Removes the first field and returns its text, if it has this keyword.
fn take_field(edit fields: Deque<Field>, keyword: Str) -> Text? {
  claim if succeeds {
    text_or_nothing(result) + contents_of(fields.items()) == contents_of((old fields).items())
  }

  if (try fields.first()).keyword != keyword { return none }
  field = try fields.pop_front()
  text = field.contents.utf8() else fail Malformed { line: field.line, problem: :not_utf8 }
  text
}

fn refuse_any(left_over: Deque<Field>) {
  if left_over.first() is some(field) { refuse(field.line, :bad_entry) }
}

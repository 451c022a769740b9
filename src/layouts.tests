// Makes catalogs, and lays them out in the many ways that PO allows. This shares no code with the
// reader or the writer, so that it can't share their mistakes.
import random { Rng }
import ./catalog { Catalog, Entry, Message, MessageKey, Translation, Wording, header_key }

// Many of these look like a PO file's own syntax.
const pieces: List<Text> = [
  "a",
  "7",
  " ",
  "\n",
  "\r",
  "\t",
  "\"",
  "\\",
  "é",
  "語",
  "\u{1b}",
  "#",
  "#~ ",
  "msgstr \"\"",
]

const comments: List<Text> = [
  "",
  " Ask Zoé",
  "  indented",
  "tight",
  "# two",
  " ~ | , . :",
  ` msgid "a"`,
  ` C:\`,
  " fuzzy",
  " Unused plural form: no quotes",
]

fn one_of(edit rng: Rng, choices: [Text]) -> Text { choices[rng.below(choices.size)] }

fn some_of(edit rng: Rng, choices: [Text]) -> List<Text> {
  List.filled_by(rng.below(4), _ => one_of(edit rng, choices))
}

fn is_heads(edit rng: Rng) -> Bool { rng.below(2) == 0 }

fn any_text(edit rng: Rng) -> Text { some_of(edit rng, pieces).join("") }

fn any_wording(edit rng: Rng) -> Wording {
  context: Text? = if is_heads(edit rng) { any_text(edit rng) } else { none }
  plural: Text? = if is_heads(edit rng) { any_text(edit rng) } else { none }
  Wording { key: MessageKey { context, id: any_text(edit rng) }, plural }
}

fn any_entry(edit rng: Rng, plural: Text?, is_retired: Bool) -> Entry {
  form_count = if plural is none { 1 } else { 1 + rng.below(12) }
  translation = Translation {
    forms: List.filled_by(form_count, _ => any_text(edit rng)),
    unused_forms: some_of(edit rng, pieces),
    comments: some_of(edit rng, comments),
    flags: some_of(edit rng, ["python-format", "range: 1..5", "not-fuzzy"]),
    needs_review: is_heads(edit rng),
    made_for: if is_heads(edit rng) { any_wording(edit rng) } else { none },
  }

  notes = some_of(edit rng, ["Translators: a", "", " b"])
  references = some_of(edit rng, ["a.py:1", "b/c.py:22"])
  Entry { message: Message { plural, notes, references }, translation, is_retired }
}

pub fn any_catalog(edit rng: Rng) -> Catalog {
  var catalog = Catalog { closing_comments: some_of(edit rng, comments).map(text => "#{text}") }
  if is_heads(edit rng) { catalog.header = any_entry(edit rng, none, false) }
  for _ in 0..rng.below(6) {
    wording = any_wording(edit rng)
    is_retired = is_heads(edit rng)
    if wording.key == header_key { continue }
    catalog.entries[wording.key] = any_entry(edit rng, wording.plural, is_retired)
  }

  catalog
}

pub fn any_layout(edit rng: Rng, catalog: Catalog) -> Text {
  var entries = catalog.entries.map((key, entry) => entry_lines(edit rng, key, entry))
  if catalog.header is some(header) {
    entries.insert(rng.below(entries.size + 1), entry_lines(edit rng, header_key, header))
  }

  var file = one_of(edit rng, ["", "\u{feff}"])
  for line in entries.flat_map(lines => lines) + catalog.closing_comments {
    file.add(one_of(edit rng, ["", "", " ", "\t", "\n", "#~\n"]))
    file.add(line)
    file.add(one_of(edit rng, ["\n", "\r\n", " \n"]))
  }

  if is_heads(edit rng) { file.trim_end() } else { file }
}

fn entry_lines(edit rng: Rng, key: MessageKey, entry: Entry) -> List<Text> {
  translation = entry.translation
  var flags = copy translation.flags
  if translation.needs_review { flags.insert(rng.below(flags.size + 1), "fuzzy") }

  var kinds: List<List<Text>> = [
    translation.comments.map(comment => "#{comment}"),
    translation.unused_forms.map(
      form => "# Unused plural form: \"{form.char_list().map(char => spelled(edit rng, char)).join("")}\""
    ),
    entry.message.notes.map(note => "#. {note}"),
    listed(edit rng, "#:", entry.message.references, [" ", "  ", "\t"]),
    listed(edit rng, "#,", flags, [",", ", ", " , "]),
  ]
  if translation.made_for is some(wording) {
    marks: List<Text> = if entry.is_retired { ["#~| ", "#~|", "#~ #| "] } else { ["#| ", "#|"] }
    kinds.push(wording_lines(edit rng, wording).map(line => one_of(edit rng, marks) + line))
  }

  rng.shuffle(edit kinds)

  var code = wording_lines(edit rng, Wording { key, plural: entry.message.plural })
  for index, form in translation.forms {
    keyword = if entry.message.plural is none { "msgstr" } else { "msgstr[{index}]" }
    code.append(field_lines(edit rng, keyword, form))
  }

  marks: List<Text> = if entry.is_retired { ["#~ ", "#~", "#~ #~ "] } else { [""] }
  kinds.flat_map(lines => lines) + code.map(line => one_of(edit rng, marks) + line)
}

// The items go on one line or on several.
fn listed(edit rng: Rng, mark: Str, items: [Text], separators: [Text]) -> List<Text> {
  separator = one_of(edit rng, separators)
  items.chunks(1 + rng.below(3)).map(chunk => "{mark} {chunk.join(separator)}")
}

fn wording_lines(edit rng: Rng, wording: Wording) -> List<Text> {
  var lines = List<Text>()
  if wording.key.context is some(text) { lines.append(field_lines(edit rng, "msgctxt", text)) }
  lines.append(field_lines(edit rng, "msgid", wording.key.id))
  if wording.plural is some(text) { lines.append(field_lines(edit rng, "msgid_plural", text)) }
  lines
}

// The text is cut anywhere, into strings that may or may not start a new line.
fn field_lines(edit rng: Rng, keyword: Str, text: Str) -> List<Text> {
  cuts: List<Text> = ["", "", "", "\"\n\"", "\" \"", "\"\n\"\"\n\""]
  var field = "{keyword}{one_of(edit rng, [" ", "", "\t "])}\"{one_of(edit rng, cuts)}"
  for char in text.chars {
    field.add(spelled(edit rng, char, one_of(edit rng, cuts)))
    field.add(one_of(edit rng, cuts))
  }

  "{field}\"".split('\n').map(line => "{line}")
}

// Returns the character itself, its usual escape, or its bytes in octal or hex with `cut` between.
fn spelled(edit rng: Rng, char: Char, cut: Str = "") -> Text {
  text = "{char}"
  match rng.below(4) {
    0 => text.bytes.map(byte => "\\{Int(byte).to_radix(8, 3)}").join(cut)
    // This ends the digits.
    1 => text.bytes.map(byte => "\\x{Int(byte).hex(2)}").join(cut) + "\"\""
    else => match text {
      "\n" => `\n`
      "\r" => `\r`
      "\t" => `\t`
      "\"" | "\\" => "\\{text}"
      else => text
    }
  }
}

import random
import ./layouts
import ./po_writer { write }
import ./shorthand

const every_part = """
  # French
  msgid ""
  msgstr ""
  "Language: fr\\n"
  "Plural-Forms: nplurals=2; plural=n>1;\\n"

  #  Ask Zoé
  # Unused plural form: "trois"
  #. Translators: a
  #: a.py:1
  #, fuzzy, python-format
  #| msgctxt ""
  #| msgid "file"
  msgctxt "disk"
  msgid "%d file"
  msgid_plural "%d files"
  msgstr[0] "un"
  msgstr[1] "deux"

  #, fuzzy
  #~| msgid "b"
  #~ msgid "a"
  #~ msgstr ""
  #~ "x\\n"
  #~ "y"

  # msgid "commented out"

  """

test "a catalog is written back as it was read" {
  catalog = read(every_part)
  expect write(catalog) == every_part
  expect catalog.entries.get(MessageKey { id: "a" }) == Entry {
    message: Message {},
    translation: Translation {
      forms: ["x\ny"],
      needs_review: true,
      made_for: Wording { key: MessageKey { id: "b" } },
    },
    is_retired: true,
  }
}

test "other tools' layouts mean the same" {
  expect read("\u{feff}" + every_part.replace("\n", "\r\n")) == read(every_part)
  expect read(every_part.replace("\n\n", "\n").trim()) == read(every_part)
  expect read(every_part.replace("#~| ", "#~ #| ")) == read(every_part)
  expect write(read("#: a:1 b:2\n#,x,\n#, fuzzy\nmsgid\"a\"\n  \"b\"\nmsgstr \"\\303\"\n\"\\251\""))
    == "#: a:1\n#: b:2\n#, fuzzy, x\nmsgid \"ab\"\nmsgstr \"é\"\n"
}

test "a fuzzy flag counts without its comma, as it does for gettext" {
  flags = each(
    "fuzzy c-format, range: 1..5",
    "c-format fuzzy,range: 1..5",
    "c-format,\u{b}fuzzy,range: 1..5",
  )
  expect read("#, {flags}\nmsgid \"a\"\nmsgstr \"\"").entries.values()[0].translation
    == Translation { flags: ["c-format", "range: 1..5"], needs_review: true }
}

test "flags may follow #! as well, as they may for gettext" {
  expect read("#, c-format\n#! fuzzy\nmsgid \"a\"\nmsgstr \"\"").entries.values()[0].translation
    == Translation { flags: ["c-format"], needs_review: true }
}

test "a flag that gettext would join to the next line is refused" {
  expect read("#, fuzzy\\\n\nmsgid \"a\"\nmsgstr \"b\"") fails Malformed {
    line: 1,
    problem: :joined_flag,
  }
}

expect read("") == Catalog {}

// Each file is in shorthand.
table Mistake    | file: Str                                         | line: Int | problem: Problem {
  conflict       | "msgid 'a';<<<<<<< HEAD;msgstr 'b'"               | 2         | :bad_string
  hidden_entry   | "#: a:1\rmsgid 'a'\rmsgstr 'b';msgid 'c';msgstr ''" | 1       | :lone_cr
  old_mac        | "# French\rmsgid 'a'\rmsgstr 'b'\r"               | 1         | :lone_cr
  unclosed       | "msgid 'a';msgstr 'b"                             | 2         | :bad_string
  latin_1        | `msgid 'a';msgstr '\351'`                         | 2         | :not_utf8
  no_keyword     | "msgid 'a';msgstr 'b';# c;'d'"                    | 4         | :stray_string
  no_msgid       | "msgstr 'b'"                                      | 1         | :bad_entry
  no_msgstr      | "msgid 'a'"                                       | 1         | :bad_entry
  two_msgstrs    | "msgid 'a';msgstr 'b';msgstr 'c'"                 | 3         | :bad_entry
  no_plural      | "msgid 'a';msgstr[0] 'b'"                         | 2         | :bad_entry
  skipped_form   | "msgid 'a';msgid_plural 'b';msgstr[0] 'c';msgstr[2] 'd'" | 4  | :bad_entry
  bad_previous   | "#| msgid 'a';#| msgstr 'b';msgid 'c';msgstr ''"  | 2         | :bad_entry
  half_retired   | "#~ msgid 'a';msgstr 'b'"                         | 2         | :partly_retired
  retired_header | "#~ msgid '';#~ msgstr 'b'"                       | 1         | :retired_header
  duplicate      | "msgid 'a';msgstr 'b';#~ msgid 'a';#~ msgstr 'c'" | 3         | :duplicate
  two_headers    | "msgid '';msgstr 'b';msgid '';msgstr 'c'"         | 3         | :duplicate
}

fn refusal_of(file: Str) -> Malformed? {
  _ = read(file) catch e { return e }
  none
}

test "a mistake is refused, with its line" {
  mistake = each(Mistake.all)
  expect refusal_of(shorthand.po_file(mistake.file))
    == Malformed { line: mistake.line, problem: mistake.problem }
}

expect read(concat(["#\n# ", [0xe9]])) fails Malformed { line: 2, problem: :not_utf8 }

test "a damaged catalog is refused, or survives being written" (position: u16, byte: u8?) {
  var file = copy every_part.bytes
  index = Int(position) % file.size
  if byte is some(value) { file[index] = value } else { _ = file.remove(index) }

  catalog = read(file) catch _ { return }
  expect read(write(catalog)) == catalog
}

fn Wording.has_nul(self) -> Bool { "{@key.context else ""}{@key.id}{@plural else ""}".has(0) }

test "any wording and any forms read back the same, unless they have a NUL" (
  wording: Wording,
  made_for: Wording?,
  form: Text,
  is_retired: Bool,
) {
  if wording.key == header_key { return }

  forms: List<Text> = if wording.plural is none { [form] } else { [form, "", form] }
  translation = Translation { forms, unused_forms: [form], made_for }
  entry = Entry { message: Message { plural: wording.plural }, translation, is_retired }
  catalog = Catalog { entries: Map.of_pairs([(wording.key, entry)]) }
  if wording.has_nul() or made_for?.has_nul() == true or form.has(0) {
    expect read(write(catalog)) fails Malformed { problem: :nul, .. }
  } else {
    expect read(write(catalog)) == catalog
  }
}

test "a catalog is read whole, however it's laid out" (seed: u64) {
  var rng = random.new(seed)
  catalog = layouts.any_catalog(edit rng)
  found = read(layouts.any_layout(edit rng, catalog))
  expect found == catalog and found.entries.keys() == catalog.entries.keys()
  expect read(write(found)) == catalog
}

test "a NUL in any string is refused with its own line, however it's spelled" (seed: u64) {
  var rng = random.new(seed)
  catalog = layouts.any_catalog(edit rng)
  lines = layouts.any_layout(edit rng, catalog).split('\n').map(line => "{line}")
  spellings = ["\u{0}", `\0`, `\00`, `\000`, `\0001`, `\x0`, `\x00`, `\x0000z`, `\\\0`]
  for index, line in lines {
    // Of the comments, only #| has strings.
    start = line.replace("#~", "").replace("#|", "").trim_prefix("\u{feff}").trim()
    if start.starts_with("#") { continue }
    (string, some(rest)) = line.cut_last('"') else continue

    var damaged = copy lines
    damaged[index] = "{string}{spellings[rng.below(spellings.size)]}\"{rest}"
    expect refusal_of(damaged.join("\n")) == Malformed { line: index + 1, problem: :nul }
  }
}

test "a NUL in a translator's comment is kept, even in an unused form" {
  file = "# a\u{0}b\n# Unused plural form: \"c\\000d\"\nmsgid \"a\"\nmsgstr \"\"\n"
  expect write(read(file)) == file
}

// What the reader's claims say that a file holds.
part of po_reader

spec fn raw_lines(file: [u8]) -> [[u8]] {
  (if file.starts_with("\u{feff}") { file[3..] } else { file }).parts('\n')
}

spec fn unmarked(line: [u8]) -> [u8] {
  decreases line.size

  if line.starts_with("#~") { unmarked(line[2..].trim_start()) } else { line }
}

// A line without its spaces and its #~, which stands for the # of a #| as well.
spec fn meaning(raw: [u8]) -> [u8] {
  line = unmarked(raw.trim())
  if raw.trim().starts_with("#~") and line.starts_with("|") { ['#'] + line } else { line }
}

spec fn filled_lines(raw: [[u8]]) -> [[u8]] {
  raw.map(line => meaning(line)).filter(line => line.size > 0)
}

spec fn is_comment(line: Line) -> Bool { line.text.starts_with("#") }

spec fn strings_on(lines: [Line]) -> [u8] { lines.flat_map(line => string_on(line) else []) }

spec fn contents_of(fields: [Field]) -> [u8] { fields.flat_map(field => field.contents) }

spec fn joined(texts: [Text]) -> [u8] { texts.flat_map(text => text.bytes) }

spec fn text_or_nothing(text: Text?) -> [u8] {
  if text is some(found) { found.bytes } else { [] }
}

spec fn wording_text(wording: Wording) -> [u8] {
  text_or_nothing(wording.key.context) + wording.key.id.bytes + text_or_nothing(wording.plural)
}

spec fn entry_text(key: MessageKey, entry: Entry) -> [u8] {
  wording_text(rules.wording_of(key, entry)) + joined(entry.translation.forms)
}

// The entry's context, id, plural and forms are the block's strings, byte for byte and in order.
spec fn has_strings(block: Block, key: MessageKey, entry: Entry) -> Bool {
  entry_text(key, entry) == strings_on(block.code)
}

spec fn is_flags(comment: Str) -> Bool { comment.starts_with("#,") or comment.starts_with("#!") }

// Any comment is a translator's, unless it's a note, a reference, flags or a previous wording.
spec fn is_translators(comment: Str) -> Bool {
  not (comment.starts_with("#.")
    or comment.starts_with("#:")
    or is_flags(comment)
    or comment.starts_with("#|"))
}

spec fn comment_on(line: Line) -> [[u8]] {
  if is_translators(line.text) and unused_form_in(line.text) is none {
    [if line.text.starts_with("#") { line.text.bytes[1..] } else { line.text.bytes }]
  } else {
    []
  }
}

spec fn is_fuzzy(comment: Str) -> Bool {
  is_flags(comment) and any flag in comment.bytes[2..].replace("\u{b}", " ").parts(',') {
    flag.word_list().has("fuzzy")
  }
}

// The translation has each translator's comment, in order, and is marked for review if the file
// was.
spec fn has_comments(lines: [Line], translation: Translation) -> Bool {
  translation.comments == lines.flat_map(line => comment_on(line))
    and translation.unused_forms == lines.filter_map(line => unused_form_in(line.text))
    and translation.needs_review == lines.any(line => is_fuzzy(line.text))
}

spec fn is_read_from(block: Block, key: MessageKey, entry: Entry) -> Bool {
  has_strings(block, key, entry) and has_comments(block.comments, entry.translation)
}

spec fn entry_count(catalog: Catalog) -> Int {
  catalog.entries.size + if catalog.header is none { 0 } else { 1 }
}

spec fn has_block(catalog: Catalog, block: Block) -> Bool {
  if block.code.size == 0 {
    catalog.closing_comments == block.comments.map(line => line.text)
  } else {
    (catalog.header is some(header) and is_read_from(block, header_key, header))
      or any key, entry in catalog.entries { is_read_from(block, key, entry) }
  }
}

// No context, message, plural or form has a NUL, in the header or in any entry.
spec fn has_no_nul(catalog: Catalog) -> Bool {
  (if catalog.header is some(header) { not entry_text(header_key, header).has(0) })
    and (every key, entry in catalog.entries { not entry_text(key, entry).has(0) })
}

proof fn last_is_continued(before: [Field], after: [Field], more: [u8]) {
  require after.size == before.size > 0
  require after[..after.size - 1] == before[..before.size - 1]
  require after[after.size - 1].contents == before[before.size - 1].contents + more
  claim contents_of(after) == contents_of(before) + more
}

// Writes a catalog as a PO file.
import ./catalog { Catalog, Entry, MessageKey, Wording, header_key }
import ./quoting { quote }

// PO has no place for the plural forms of a message that has no plural, so each gets a comment.
pub const unused_form_prefix = "# Unused plural form: "

pub fn write(catalog: Catalog) -> Text {
  var blocks = List<Text>()
  if catalog.header is some(header) { blocks.push(entry_block(header_key, header)) }
  for key, entry in catalog.entries { blocks.push(entry_block(key, entry)) }
  if not catalog.closing_comments.is_empty() {
    blocks.push(catalog.closing_comments.map(comment => comment_line(comment)).join(""))
  }

  blocks.join("\n")
}

fn entry_block(key: MessageKey, entry: Entry) -> Text {
  var block = comment_lines(entry)
  if entry.translation.made_for is some(wording) {
    block.add(wording_fields(if entry.is_retired { "#~| " } else { "#| " }, wording))
  }

  prefix = if entry.is_retired { "#~ " } else { "" }
  block.add(wording_fields(prefix, entry.message.wording(key)))
  for index, form in entry.translation.forms {
    block.add(
      field(prefix, if entry.message.plural is none { "msgstr" } else { "msgstr[{index}]" }, form)
    )
  }

  block
}

fn comment_lines(entry: Entry) -> Text {
  translation = entry.translation
  var lines = List<Text>()
  for comment in translation.comments { lines.push("#{comment}") }
  for form in translation.unused_forms { lines.push("{unused_form_prefix}{quote(form)}") }
  for note in entry.message.notes {
    lines.push(if note.is_empty() { "#." } else { "#. {note}" })
  }

  for reference in entry.message.references { lines.push("#: {reference}") }

  var flags = copy translation.flags
  if translation.needs_review { flags.insert(0, "fuzzy") }
  if not flags.is_empty() { lines.push("#, {flags.join(", ")}") }
  lines.map(line => comment_line(line)).join("")
}

// Gettext joins a line that ends with a backslash to the next, which would be lost in the comment.
fn comment_line(comment: Str) -> Text {
  if comment.ends_with("\\") { "{comment} \n" } else { "{comment}\n" }
}

fn wording_fields(prefix: Str, wording: Wording) -> Text {
  var fields = ""
  if wording.key.context is some(context) { fields.add(field(prefix, "msgctxt", context)) }
  fields.add(field(prefix, "msgid", wording.key.id))
  if wording.plural is some(plural) { fields.add(field(prefix, "msgid_plural", plural)) }
  fields
}

// A text of several lines gets a string for each, as gettext writes it. Long lines aren't wrapped.
fn field(prefix: Str, keyword: Str, text: Str) -> Text {
  lines = text.split_inclusive('\n')
  if lines.size <= 1 { return "{prefix}{keyword} {quote(text)}\n" }

  var written = "{prefix}{keyword} \"\"\n"
  for line in lines { written.add("{prefix}{quote(line)}\n") }
  written
}

// A catalog's header, which is an entry whose text has lines like "Language: fr".
part proofs/header

import ./catalog { Entry, Message, PluralCount, Translation }
import ./rules

pub table Problem  | message: Str {
  other_charset    | "the header's charset isn't UTF-8 (msgconv -t UTF-8 converts a catalog)"
  second_charset   | "the header gives its charset twice, and one isn't UTF-8"
  joined_field     | "the header's Content-Type has a second colon, so a \\n may be missing after it"
  bad_plural_count | "the header's Plural-Forms needs an nplurals from 1 to 255"
}

const declaration = "Content-Type: text/plain; charset=UTF-8"

// Returns none if the header has no Plural-Forms.
pub fn plural_count(header: Entry) -> PluralCount? {
  lines = header.translation.forms[0].split('\n')
  field = try lines.first_where(line => is_field(line, "plural-forms:"))
  count = parameter(field, "nplurals")?.parse_digits(10) else fail Problem.bad_plural_count
  PluralCount.of(count) else fail Problem.bad_plural_count
}

// Returns the header, changed to say that the file is in UTF-8 if it said ASCII or nothing.
// Otherwise a message with an accent in it would make the catalog unreadable.
pub fn declaring_utf8(existing: Entry?) -> Entry {
  claim if succeeds and existing is some(was) { rules.keeps_header(was, result) }

  // Together these say that a second call changes nothing.
  claim if succeeds { says_utf8(result) }
  claim if existing is some(was) and says_utf8(was) { succeeds and result == was }

  var header = existing else Entry { message: Message {}, translation: Translation {} }
  text = text_declaring_utf8(header.translation.forms[0])
  if has_second_charset(text) { fail Problem.second_charset }
  header.translation.forms[0] = text
  header
}

// Gettext heeds the first charset on any line, and Python the last Content-Type.
fn has_second_charset(text: Str) -> Bool {
  lines = text.split('\n').list()
  for_gettext = lines.first_where(line => line.contains("charset="))
  for_python = lines.last_where(line => is_field(line, "content-type:"))
  (for_gettext is some(first) and charset_of(first) is not :utf8)
    or (for_python is some(last) and charset_of(last) is not :utf8)
}

fn text_declaring_utf8(text: Str) -> Text {
  claim if succeeds { rules.other_fields(result) == rules.other_fields(text) }
  claim if succeeds { has_utf8_line(result) }
  claim if has_utf8_line(text) { succeeds and result == text }

  proof declaration_says_utf8()
  var lines = text.split('\n').list()
  index = lines.find_where(line => is_field(line, "content-type:")) else {
    proof parts_join(declaration, '\n', text)
    return "{declaration}\n{text}"
  }

  match charset_of(lines[index]) {
    :utf8 => return text
    :unset if lines[index].count(":") > 1 => fail Problem.joined_field
    :unset => lines[index] = declaration
    :other => fail Problem.other_charset
  }

  proof other_lines_stay(text.bytes.parts('\n'), index, declaration)
  lines.join("\n")
}

type Charset = utf8 | unset | other

fn charset_of(content_type: Str) -> Charset {
  match (parameter(content_type, "charset") else "").upper_ascii() {
    "UTF-8" | "UTF8" => :utf8
    "" | "ASCII" | "US-ASCII" | "CHARSET" => :unset
    else => :other
  }
}

fn is_field(line: Str, lower_case_name: Str) -> Bool {
  claim if lower_case_name == "content-type:" { result == rules.is_content_type(line) }

  line.trim().lower_ascii().starts_with(lower_case_name)
}

// Returns a value from a line like "Plural-Forms: nplurals=2; plural=n>1;".
fn parameter(field: Str, name: Str) -> Str? {
  parts = (try field.cut(':').1).split(';').list()
  part = try parts.first_where(part => part.cut('=').0.trim().equals_no_case_ascii(name))
  part.cut('=').1?.trim()
}

// The header's first Content-Type line declares UTF-8, and no other line overrules it.
pub spec fn says_utf8(header: Entry) -> Bool {
  header.translation.forms.first() is some(text)
    and has_utf8_line(text)
    and not has_second_charset(text)
}

spec fn has_utf8_line(text: Str) -> Bool {
  lines = text.bytes.parts('\n')
  lines.find_where(line => rules.is_content_type(line)) is some(index)
    and lines[index].utf8() is some(line)
    and charset_of(line) is :utf8
}

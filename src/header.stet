// A catalog's header, which is an entry whose text has lines like "Language: fr".
import ./catalog { Entry, Message, PluralCount, Translation }

pub table Problem  | message: Str {
  other_charset    | "the header's charset isn't UTF-8 (msgconv -t UTF-8 converts a catalog)"
  bad_plural_count | "the header's Plural-Forms needs an nplurals from 1 to 255"
}

const declaration = "Content-Type: text/plain; charset=UTF-8"

// Gettext assumes English's two forms if the header doesn't say.
pub fn plural_count(header: Entry) -> PluralCount {
  field = header.translation.forms[0].split('\n')
      .first_where(line => is_field(line, "plural-forms:"))
    else return 2
  count = parameter(field, "nplurals")?.parse_digits(10) else fail Problem.bad_plural_count
  PluralCount.of(count) else fail Problem.bad_plural_count
}

// Returns the header, changed to say that the file is in UTF-8 if it said ASCII or nothing.
// Otherwise a message with an accent in it would make the catalog unreadable.
pub fn declaring_utf8(existing: Entry?) -> Entry {
  var header = existing else Entry { message: Message {}, translation: Translation {} }
  header.translation.forms[0] = text_declaring_utf8(header.translation.forms[0])
  header
}

fn text_declaring_utf8(text: Str) -> Text {
  var lines = text.split('\n').list()
  index =
    lines.find_where(line => is_field(line, "content-type:")) else return "{declaration}\n{text}"
  match (parameter(lines[index], "charset") else "").upper_ascii() {
    "UTF-8" | "UTF8" => return text
    "" | "ASCII" | "US-ASCII" | "CHARSET" => lines[index] = declaration
    else => fail Problem.other_charset
  }

  lines.join("\n")
}

fn is_field(line: Str, lower_case_name: Str) -> Bool {
  line.trim().lower_ascii().starts_with(lower_case_name)
}

// Returns a value from a line like "Plural-Forms: nplurals=2; plural=n>1;".
fn parameter(field: Str, name: Str) -> Str? {
  for part in (try field.cut(':').1).split(';') {
    (key, value) = part.cut('=')
    if key.trim().equals_no_case_ascii(name) { return value?.trim() }
  }

  none
}

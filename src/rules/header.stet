// What a catalog's header keeps.
part of rules

// A header keeps its comments and flags, and every line that may hold more than the Content-Type.
pub spec fn keeps_header(was: Entry, now: Entry) -> Bool {
  forms = was.translation.forms
  now == (Entry {
    ..was,
    translation: Translation { ..was.translation, forms: now.translation.forms },
  })
    and now.translation.forms.size == forms.size > 0
    and other_fields(now.translation.forms[0]) == other_fields(forms[0])
    and now.translation.forms[1..] == forms[1..]
}

pub spec fn other_fields(header: [u8]) -> [[u8]] {
  header.parts('\n').filter(line => has_other_field(line))
}

// Every field has a colon after its name, and needn't begin a line for gettext to find it.
pub spec fn has_other_field(line: [u8]) -> Bool {
  not is_content_type(line) or line.count(byte => byte == ':') > 1
}

pub spec fn is_content_type(line: [u8]) -> Bool {
  line.trim().lower_ascii().starts_with("content-type:")
}

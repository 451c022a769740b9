fn header(text: Str) -> Entry {
  Entry { message: Message {}, translation: Translation { forms: [text] } }
}

const utf8 = "Content-Type: text/plain; charset=UTF-8\n"

expect plural_count(header("Language: pl\nplural-forms: nplurals = 3 ; plural=n==1?0:1;\n")) == 3
expect plural_count(header("Language: de\n")) is none

test "a count of plural forms that can't be right is refused" {
  count =
    each("", "nplurals=INTEGER", "nplurals=0", "nplurals=256", "nplurals=99999999999999999999")
  expect plural_count(header("Plural-Forms: {count}; plural=0;\n")) fails :bad_plural_count
}

test "a header that says UTF-8 is left alone" {
  existing = header("Language: fr\nContent-Type: text/plain; charset=utf-8\n")
  expect declaring_utf8(existing) == existing
}

test "a second colon does no harm in a Content-Type that stays" {
  existing = header("Content-Type: text/plain; charset=UTF-8; Language: fr\n")
  expect declaring_utf8(existing) == existing
}

test "a header that says ASCII or nothing is changed to say UTF-8" {
  charset = each("", "; charset=ASCII", "; charset=CHARSET")
  expect declaring_utf8(header("A: b\nContent-Type: text/plain{charset}\n"))
    == header("A: b\n{utf8}")
  expect declaring_utf8(header("A: b")) == header("{utf8}A: b")
  expect declaring_utf8(none) == header(utf8)
}

test "a line that quotes the Content-Type is left alone" {
  above = "X-Was: Content-Type: text/plain; format=flowed\n"
  below = "X-Was: Content-Type: text/plain; charset=KOI8-R\n"
  expect declaring_utf8(header("{above}Content-Type: text/plain\n{below}"))
    == header(above + utf8 + below)
  expect declaring_utf8(header("{below}Content-Type: text/plain\n")) fails :second_charset
}

expect declaring_utf8(header("Content-Type: text/plain; charset=KOI8-R\n")) fails :other_charset

test "a header that gettext or Python would still take for ASCII is refused" {
  text = each("X-Was: charset=ASCII\n", "{utf8}Content-Type: text/plain; charset=ASCII\n")
  expect declaring_utf8(header(text + "Content-Type: text/plain\n")) fails :second_charset
}

table Field    | text: Str {
  no_charset   | "Content-Type: text/plain"
  template     | "content-type: text/plain; charset=CHARSET"
  in_utf8      | "Content-Type: text/plain; charset=UTF-8"
  language     | "Language: pl"
  plural_forms | "Plural-Forms: nplurals=2; plural=n>1;"
}

test "whatever comes between its fields, a header keeps all but its Content-Type, or is refused" {
  endings = ["\n", "\r\n", "", " ", "; ", "\r", `\n`, "/n"]
  for first in Field.all {
    for second in Field.all {
      for ending in endings {
        now = declaring_utf8(header("{first.text}{ending}{second.text}\n")) catch _ {
          // With its line ends, a header is only refused for having two Content-Types.
          expect not ending.ends_with("\n") or [first, second].all(field => field.is_content_type())
          continue
        }

        for field in [first, second] {
          expect field.is_content_type() or now.translation.forms[0].contains(field.text)
        }
      }
    }
  }
}

fn Field.is_content_type(self) -> Bool { self is :no_charset | :template | :in_utf8 }

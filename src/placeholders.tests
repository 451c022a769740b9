// Shows each placeholder as <name|ending>.
fn outline(style: Style, text: Str) -> Text? {
  (try style.read(text))
    .map(piece => match piece {
      :plain(plain) => plain
      :placeholder(name, ending) => "<{name}|{ending}>"
    })
    .join("")
}

test "percent placeholders are found" {
  (text, expected) = each(
    ("", ""),
    ("é%sé%d", "é<|s>é<|d>"),
    ("%(user.Names[0]_)#+-05.12fs", "<user.Names[0]_|#+-05.12f>s"),
    ("%%s %%%s %%(a)s", "%%s %%<|s> %%(a)s"),
    (`{%a`, `{<|a>`),
  )
  expect outline(:percent, text) == expected
}

test "any other percent sign, or a mix of named and unnamed, is invalid" {
  text = each(
    "50% off",
    "5%",
    "%%%",
    "%é",
    "%S",
    "%ld",
    "%*d",
    "%.f",
    "%1.2.3f",
    "%.-1f",
    "%5%",
    "%()s",
    "%(a b)s",
    "%(é)s",
    "%(a",
    "%(a)",
    "%5(a)s",
    "%(a)s %s",
    "%s %(a)s",
  )
  expect outline(:percent, text) is none
}

test "brace placeholders are found" {
  (text, expected) = each(
    (`é{}é{a}`, `é<|}>é<a|}>`),
    (`{0.a[b]!r:é>5 %}{1!s}{b!a:}`, `<0.a[b]|!r:é>5 %}><1|!s}><b|!a:}>`),
    (`{!r}{:!x}`, `<|!r}><|:!x}>`),
    (`{{a}} {{{a}}}`, `{{a}} {{<a|}>}}`),
  )
  expect outline(:brace, text) == expected
}

test "any other brace, or a mix of numbered and unnamed, is invalid" {
  text = each(
    `{`,
    `}`,
    `{a`,
    `{a}}`,
    `{{a}`,
    `{a b}`,
    `{é}`,
    `{a!}`,
    `{a!x}`,
    `{a!r!s}`,
    `{a:{b}}`,
    `{a:`,
    `{} {0}`,
    `{1st} {}`,
  )
  expect outline(:brace, text) is none
}

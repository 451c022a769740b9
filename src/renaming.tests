import ./shorthand

fn carried_form(before: Str, after: Str, form: Str, flags: List<Text> = []) -> Text {
  translation = Translation { forms: [form], flags }
  renamed_copy(translation, shorthand.wording(before), shorthand.wording(after)).forms[0]
}

test "the one new name replaces the one old name, in placeholders alone" {
  (before, after, form, expected) = each(
    ("%(name)s", "%(user)s", "Salut %(name)s, name", "Salut %(user)s, name"),
    ("%(a)s", "%(b)s", `%(a)5d %%(a)s {a} %(aa)s %(a)s`, `%(b)5d %%(a)s {a} %(aa)s %(b)s`),
    (`{a} {c}`, `{b} {b} {c} {b}`, `é{a!r:a>3} {{a}} {a.x} {c}`, `é{b!r:a>3} {{a}} {a.x} {c}`),
    (`%(a)s {b}`, `%(b)s {a}`, `{b} %(a)s`, `{a} %(b)s`),
    (`%(a)s {a}`, `%(b)s {b}`, `%(a)s {a} %`, `%(a)s {b} %`),
    ("%(a)s", "%(b)d", "%(a)s", "%(b)s"),
    (`{0}`, `{a}`, `{0}`, `{a}`),
    (`{a} {}`, `{b}`, `{a} {}`, `{b} {}`),
    (`{who}/{n} {who}`, `{who} {count}/{who}`, `{who} {n}`, `{who} {count}`),
    (`%(a)s %(b)s {a} {b}`, `%(b)s %(c)s {a} {c}`, `%(a)s {b}`, `%(a)s {c}`),
  )
  expect carried_form(before, after, form) == expected
}

test "nothing is renamed unless just one name has taken the place of one other, in one style" {
  (before, after, form) = each(
    (`{a} {b}`, `{x} {y}`, `{a} {b}`),
    (`{a} {b}`, `{x}`, `{a} {b}`),
    (`{a}`, `{x} {y}`, `{a}`),
    (`{a} {b}`, `{b} {a}`, `{a} {b}`),
    (`{a} {c}`, `{c} {b} {b}`, `{a} {c}`),
    (`{a} {b} {c}`, `{x} {c} {b}`, `{a} {b} {c}`),
    (`{who}/{n}`, `{count}/{who}`, `{who} {n}`),
    (`{a}`, `{}`, `{a}`),
    (`{}`, `{a}`, `{0}`),
    (`{0}`, `{a}`, `{}`),
    (`{a}`, "%(b)s", `{a}`),
    (`{a}/{a}`, `{b}/{a}`, `{a}`),
    (`{a}`, `{b}/{`, `{a}`),
  )
  expect carried_form(before, after, form) == form
}

test "a style that a flag turns off isn't renamed" {
  expect carried_form(`%(a)s {a}`, `%(b)s {b}`, `%(a)s {a}`, ["no-python-format"]) == `%(a)s {b}`
}

fn hole(style: Style, name: Str) -> Text {
  if style is :percent { "%({name})s" } else { "\{{name}}" }
}

// The names stand for the host, the guest and the place, which only the plural may have.
fn invitation(style: Style, names: [Text], has_plural: Bool) -> Text {
  text = "{hole(style, names[0])} invited {hole(style, names[1])}"
  whole = "{text} to {hole(style, names[2])}"
  if has_plural { "{text}/{whole}" } else { whole }
}

fn translated_invitation(style: Style, names: [Text]) -> Text {
  "À {hole(style, names[2])}, {hole(style, names[0])} a invité {hole(style, names[1])}"
}

test "however a sentence's names change, a renamed translation still says who did what" {
  (style, has_plural) = (each(Style.all), each(false, true))
  letters = ["a", "b", "c", "x", "y"]
  old_names: List<Text> = ["a", "b", "c"]
  names: List<Text> = [letters[each(0..5)], letters[each(0..5)], letters[each(0..5)]]
  form = translated_invitation(style, old_names)
  carried = carried_form(
    invitation(style, old_names, has_plural),
    invitation(style, names, has_plural),
    form,
  )
  expect carried == form or carried == translated_invitation(style, names)
}

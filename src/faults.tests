import ./shorthand

fn is_faulty(message: Str, form: Str, flags: List<Text> = []) -> Bool {
  has_faulty_form(shorthand.wording(message), Translation { forms: [form], flags })
}

test "a form may lay its placeholders out in its own way" {
  (message, form) = each(
    ("%s", ""),
    ("%s %d", "%-8s%%%03d"),
    (`{0} {1}`, `{} {}`),
    (`{a} {} {}`, `{1}{0}{a}{1}`),
    ("%s/%d", "%s"),
    ("%s/%d", "%d"),
    ("%s/%(n)d", "none"),
    ("%(n)s/%(n)d", "%(n)d %(n)s"),
    (`{}/{} {}`, `{1}`),
  )
  expect not is_faulty(message, form)
}

test "a form that asks for other values is faulty" {
  (message, form) = each(
    ("%s", " "),
    ("%s", "%s %s"),
    ("%d", "%i"),
    ("%s", "%(a)s"),
    ("%(a)s", "%(A)s"),
    ("%(a)s", "%(a)s %(a)d"),
    (`{}`, `{} {}`),
    (`{a} {b}`, `{a}`),
    ("%s/%d", "%s %d"),
    ("%s/%d", "none"),
    ("one/%(n)d", "%(n)s"),
    ("one/%(n)d", "%d"),
    (`one/{n}`, `{n`),
  )
  expect is_faulty(message, form)
}

test "a flag turns off the check in its own style alone" {
  expect not is_faulty(`%s {a}`, `{a}`, ["no-python-format"])
  expect is_faulty(`%s {a}`, "%s", ["no-python-format"])
  expect not is_faulty(`%s {a}`, "%s", ["no-python-brace-format"])
  expect is_faulty(`%s {a}`, `{a}`, ["no-python-brace-format"])
}

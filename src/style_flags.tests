import ./shorthand

fn flags_after(message: Str, before: Str) -> Text {
  var flags = List<Text>()
  if not before.is_empty() {
    for flag in before.split(',') { flags.push(flag) }
  }

  for_same_wording(shorthand.wording(message), flags).join(",")
}

test "a message has a style if both its texts are valid, and either has a placeholder" {
  (message, flags) = each(
    ("Open", ""),
    (`100%% {{a}}`, ""),
    ("%s", "python-format"),
    ("%s is 50% off", ""),
    (`{} is 50% off`, "python-brace-format"),
    (`{place} has %(n)d`, "python-format,python-brace-format"),
    ("One day/%d days", "python-format"),
    ("%d day/Days", "python-format"),
    ("%d day/%(n)d days", "python-format"),
    ("%d day/%d days %", ""),
    (`{/{n} days`, ""),
  )
  expect flags_after(message, "") == flags
}

test "stale flags go, missing ones come last, and the others stay where they are" {
  (message, before, after) = each(
    ("Open", "python-format,c-format,python-brace-format,python-format", "c-format"),
    (`{a}`, "python-format,range: 1..5", "range: 1..5,python-brace-format"),
    ("%s", "python-format,no-wrap", "python-format,no-wrap"),
    (`%s {a}`, "python-brace-format", "python-brace-format,python-format"),
    (`%s {a}`, "python-format,no-python-format", "no-python-format,python-brace-format"),
    (`%s {a}`, "no-python-brace-format", "no-python-brace-format,python-format"),
  )
  expect flags_after(message, before) == after
}

test "a flag counts with a space beside it" {
  expect flags_after("%s", "no-wrap python-format") == "no-wrap python-format"
  expect flags_after("%s", "no-python-format no-wrap") == "no-python-format no-wrap"
  expect flags_after("Open", "range: 1..5 python-format") == "range: 1..5"
}

test "a message that's invalid in a style keeps its flag in its place, unless it opts out" {
  (message, before, after) = each(
    ("50% off", "python-format,no-wrap", "python-format,no-wrap"),
    ("%s %(a)s", "no-wrap python-format", "no-wrap python-format"),
    ("One day/%ld days", "python-format", "python-format"),
    (`%s {a:{b}}`, "python-brace-format,no-wrap", "python-brace-format,no-wrap,python-format"),
    ("%ld", "python-brace-format,python-format,no-wrap", "python-format,no-wrap"),
    (
      `%ld {`,
      "python-format,no-python-format,python-brace-format",
      "no-python-format,python-brace-format",
    ),
  )
  expect flags_after(message, before) == after
}

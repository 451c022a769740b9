expect Keyword.read("tr") == Keyword { function: "tr" }
expect Keyword.read("tr:3,2,1c") == Keyword { function: "tr", context: 1, id: 3, plural: 2 }
expect Keyword.read("tr:2,1c")?.text() == "tr:1c,2"

test "a misspelled keyword is refused" {
  text = each(
    "",
    ":1",
    "a.b",
    "tr:",
    "tr:0",
    "tr:-1",
    "tr:x",
    "tr:1c",
    "tr:1,1",
    "tr:1c,2c,3",
    "tr:1,2,3",
  )
  expect Keyword.read(text) is none
}

test "the team's keyword replaces a standard one" {
  own = Keyword { function: each("_", "dngettext"), id: 2 }
  expect with_standard([own]).get(own.function) == own and with_standard([own]).has("ngettext")
}

import ./shorthand

fn report_of(old_file: Str, new_file: Str) -> Text {
  describe(shorthand.entries(old_file), shorthand.entries(new_file))
}

const before = """
  msgid 'Same';msgstr 'x'
  msgid 'Still blank';msgstr ''
  msgid 'Colour';msgstr 'x'
  msgid 'Dropped';msgstr ''
  #~ msgid 'Back';#~ msgstr 'x'
  #~ msgid 'Long gone';#~ msgstr 'x'
  """

const after = """
  msgid 'Back';msgstr 'x'
  msgid 'Same';msgstr 'x'
  msgid 'Still blank';msgstr ''
  #, fuzzy;#| msgid 'Colour';msgid 'Color';msgstr 'x'
  msgctxt 'disk';msgid 'file\\n';msgid_plural 'files\u{202e}';msgstr[0] ''
  #~ msgid 'Colour';#~ msgstr 'x'
  #~ msgid 'Long gone';#~ msgstr 'x'
  """

test "each change is listed on a line of its own" {
  expect report_of(before, after) == """
    1 new, 1 doubtful, 2 retired, 1 restored
      new       "file\\n" / "files\u{fffd}" in "disk"
      doubtful  "Color" (was "Colour")
      retired   "Colour"
      retired   "Dropped"
      restored  "Back"

    """
}

test "only what's doubtful is listed again" {
  expect report_of(after, after) == """
    0 new, 1 doubtful, 0 retired, 0 restored
      doubtful  "Color" (was "Colour")

    """
}

import ./shorthand

// Returns the texts of the entries that pruning drops.
fn dropped_from(file: Str) -> Text {
  entries = shorthand.entries(file)
  kept = prune(entries)
  entries.keys().filter(key => not kept.has(key)).map(key => key.id).join(", ")
}

const colour = "#~ msgid 'Colour';#~ msgstr 'Kolor'"

test "a retired entry goes if an entry in use names it, whether or not that's been reviewed" {
  mark = each("", "#, fuzzy")
  expect dropped_from("{mark};#| msgid 'Colour';msgid 'Color';msgstr 'Kolor';# Ask;{colour}")
    == "Colour"
}

test "a retired entry stays unless it's named by exactly its context, text and plural" {
  name = each(
    "",
    "#| msgid 'colour'",
    "#| msgctxt '';#| msgid 'Colour'",
    "#| msgid 'Colour';#| msgid_plural ''",
  )
  expect dropped_from("{name};msgid 'Color';msgstr 'Kolor';{colour}") == ""
}

test "a #| in a retired entry or in the header doesn't count" {
  entry = each("#~ msgid 'Color';#~ msgstr 'Kolor'", "msgid '';msgstr 'Kolor'")
  expect dropped_from("#| msgid 'Colour';{entry};{colour}") == ""
}

test "an entry in use stays, even if it's named" {
  name = each("Colour", "Color")
  expect dropped_from("#| msgid '{name}';msgid 'Color';msgstr 'x';msgid 'Colour';msgstr 'x'") == ""
}

test "an entry stays if its copy has been changed or cleared, whatever other entries say" {
  form = each("Barwa", "Kolor!", "kolor", "")
  unrelated = "#| msgid 'Tint';msgid 'Hue';msgstr 'Kolor'"
  expect dropped_from("#| msgid 'Colour';msgid 'Color';msgstr '{form}';{unrelated};{colour}") == ""
}

test "of several entries that name it, one with the translation is enough" {
  (first, second) = each(("Kolor", "Barwa"), ("Barwa", "Kolor"))
  expect dropped_from("""
    #| msgid 'Colour';msgid 'Color';msgstr '{first}'
    #| msgid 'Colour';msgid 'Colors';msgstr '{second}'
    {colour}
    """)
    == "Colour"
}

test "each form with text needs a copy, though either may be an unused plural form" {
  file = """
    # Unused plural form: 'pliki';# Unused plural form: 'pliku'
    #| msgid 'file';#| msgid_plural 'files';msgid 'File';msgstr 'plik'
    # Unused plural form: 'pliku'
    #~ msgid 'file';#~ msgid_plural 'files'
    #~ msgstr[0] 'plik';#~ msgstr[1] 'pliki';#~ msgstr[2] ''
    """
  expect dropped_from(file) == "file"

  (successor, some(retired)) = file.cut_text("msgstr 'plik'") else panic("it's in the file")
  expect dropped_from("{successor.replace(each("pliki", "pliku"), "x")}msgstr 'plik'{retired}")
    == ""
}

test "a replaced entry with only a comment has no translation to lose" {
  expect dropped_from("#| msgid 'a';msgid 'b';msgstr 'x';# Ask;#~ msgid 'a';#~ msgstr ''") == "a"
}

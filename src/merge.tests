import ./catalog
import ./po_writer
import ./shorthand

// Merges messages into a catalog, by default one with three plural forms. The messages and both
// catalogs are in shorthand.
fn merged(file: Str, wordings: [Str], plural_count: PluralCount? = 3) -> Text {
  var messages = Messages()
  for written in wordings {
    wording = shorthand.wording(written)
    messages[wording.key] = Message { plural: wording.plural }
  }

  entries = merge(shorthand.entries(file), messages, plural_count)
  po_writer.write(catalog.Catalog { entries }).replace("\"", "'").trim()
}

test "translations follow the source's order, and new messages are blank" {
  before = """
    #: gone.py:1
    msgid 'Open'
    msgstr 'Ouvrir'
    """
  expect merged(before, ["file/files", "Open", "Quit"]) == """
    msgid 'file'
    msgid_plural 'files'
    msgstr[0] ''
    msgstr[1] ''
    msgstr[2] ''

    msgid 'Open'
    msgstr 'Ouvrir'

    msgid 'Quit'
    msgstr ''
    """
}

test "a retired message is kept if anyone worked on it, and comes back as it was" {
  open = "# Checked\n#, no-wrap\nmsgid 'Open'\nmsgstr 'Ouvrir'"
  retired = merged("{open}\nmsgid 'Quit'\nmsgstr ''\n# Ask\nmsgid 'Help'\nmsgstr ''", [])
  expect retired == """
    # Checked
    #, no-wrap
    #~ msgid 'Open'
    #~ msgstr 'Ouvrir'

    # Ask
    #~ msgid 'Help'
    #~ msgstr ''
    """
  expect merged(retired, ["Open"]).starts_with(open)
}

test "a message that gains a plural needs review" {
  expect merged("msgid 'file'\nmsgstr 'plik'", ["file/files"]) == """
    #, fuzzy
    #| msgid 'file'
    msgid 'file'
    msgid_plural 'files'
    msgstr[0] 'plik'
    msgstr[1] ''
    msgstr[2] ''
    """
}

const plural_file = """
  msgid 'file'
  msgid_plural 'files'
  msgstr[0] 'plik'
  msgstr[1] 'pliki'
  msgstr[2] 'plików'
  """

test "a message whose plural changes needs review" {
  expect merged(plural_file, ["file/Files"])
    == "#, fuzzy\n#| msgid 'file'\n#| msgid_plural 'files'\n"
      + plural_file.replace("files", "Files")
}

test "a message that loses its plural keeps the other forms in comments" {
  expect merged(plural_file, ["file"]) == """
    # Unused plural form: 'pliki'
    # Unused plural form: 'plików'
    #, fuzzy
    #| msgid 'file'
    #| msgid_plural 'files'
    msgid 'file'
    msgstr 'plik'
    """
}

const two_blanks = "\nmsgstr[3] ''\nmsgstr[4] ''"

test "a form with text keeps its place beyond the header's number, and so stays in doubt" {
  kept = "{plural_file}{two_blanks}\nmsgstr[5] 'pliku'"
  before = each("{kept}\nmsgstr[6] ''", kept, "#, fuzzy\n{kept}")
  expect merged(before, ["file/files"]) == "#, fuzzy\n{kept}"
}

test "a carried translation is fitted to the header, and its predecessor isn't" {
  before = plural_file + two_blanks
  expect merged(before, ["File/files"])
    == "#, fuzzy\n#| msgid 'file'\n#| msgid_plural 'files'\n"
      + plural_file.replace("'file'", "'File'")
      + "\n\n#~ "
      + before.replace("\n", "\n#~ ")
}

test "without Plural-Forms, a new or carried plural has at least two forms, and loses none" {
  (before, form_count) =
    each(("", 2), ("msgid 'file'\nmsgstr 'plik'", 2), (plural_file + two_blanks, 5))
  expect merged(before, ["file/Files"], none).count("msgstr[") == form_count
}

test "a blank translation has nothing to review" {
  expect merged(merged("", ["file/files"]), ["file"]) == "msgid 'file'\nmsgstr ''"
}

test "a reworded message gets its predecessor's translation for review, and the old entry stays" {
  expect merged("# Formal\nmsgid 'Save file'\nmsgstr 'Zapisz'", ["Save a file"]) == """
    # Formal
    #, fuzzy
    #| msgid 'Save file'
    msgid 'Save a file'
    msgstr 'Zapisz'

    # Formal
    #~ msgid 'Save file'
    #~ msgstr 'Zapisz'
    """
}

test "a message that's split by context needs review in each" {
  expect merged("msgid 'May'\nmsgstr 'Maj'", ["month|May", "|May"]) == """
    #, fuzzy
    #| msgid 'May'
    msgctxt 'month'
    msgid 'May'
    msgstr 'Maj'

    #, fuzzy
    #| msgid 'May'
    msgctxt ''
    msgid 'May'
    msgstr 'Maj'

    #~ msgid 'May'
    #~ msgstr 'Maj'
    """
}

test "a second rewording shows the wording that was last reviewed" {
  once = merged("msgid 'Save file'\nmsgstr 'Zapisz'", ["Save a file"])
  expect merged(once, ["Save a file!"]).starts_with("#, fuzzy\n#| msgid 'Save file'\n")

  reviewed = once.replace("#, fuzzy\n", "")
  expect merged(reviewed, ["Save a file!"]).starts_with("#, fuzzy\n#| msgid 'Save a file'\n")
}

test "undoing a rewording brings back the reviewed translation" {
  original = "msgid 'Save file'\nmsgstr 'Zapisz'"
  expect merged(merged(original, ["Save a file"]), ["Save file"]).starts_with(original)
}

test "a suggestion that a translator has cleared isn't made again" {
  cleared = "msgid 'Page 2'\nmsgstr ''\n\n#~ msgid 'Page 1'\n#~ msgstr 'Strona 1'"
  expect merged(cleared, ["Page 2"]) == cleared
}

test "an entry in use gets its flags with no mark, and a retired one keeps its own" {
  expect merged("", ["%d"]) == "#, python-format\nmsgid '%d'\nmsgstr ''"

  reviewed = "#| msgid '%d!'\nmsgid '%d'\nmsgstr '%d.'"
  retired = merged("#, python-brace-format\n{reviewed}", [])
  expect retired == "#, python-brace-format\n#~| msgid '%d!'\n#~ msgid '%d'\n#~ msgstr '%d.'"
  expect merged(retired, ["%d"]) == "#, python-format\n{reviewed}"
}

test "a message that's invalid in a style loses its flag if its wording changes at all" {
  form = each("%ld plik", "")
  before = "#, python-format\nmsgid '%ld file'\nmsgstr '{form}'"
  expect merged(before, ["%ld file"]) == before

  after = merged(before, [each("%ld File", "disk|%ld file", "%ld file/%ld files")])
  expect not after.cut_text("\n\n").0.contains("python-format")
}

test "a faulty form is marked again if its mark is removed, until it's mended" {
  marked = "#, fuzzy, python-format\nmsgid 'Quit %s'\nmsgstr 'Zamknij %d'"
  unmarked = marked.replace("fuzzy, ", "")
  expect merged("#| msgid 'Exit %s'\n{unmarked}", ["Quit %s"]) == marked

  mended = each(marked, unmarked).replace("%d", "%s")
  expect merged(mended, ["Quit %s"]) == mended
}

test "a blank form is marked again if its mark is removed, until it's filled in" {
  unmarked = plural_file.replace("plików", "")
  expect merged("#| msgid 'File'\n{unmarked}", ["file/files"]) == "#, fuzzy\n{unmarked}"
  expect merged(plural_file, ["file/files"]) == plural_file
  expect not merged(unmarked, []).contains("fuzzy")
}

test "an unused plural form isn't checked" {
  entry = "# Unused plural form: '%d'\n#, python-format\nmsgid '%s'\nmsgstr '%s.'"
  expect merged(entry, ["%s"]) == entry
}

test "neither the predecessor nor a form that becomes unused is renamed" {
  before = """
    msgid '%(n)d file'
    msgid_plural '%(n)d files'
    msgstr[0] '%(n)d plik'
    msgstr[1] '%(n)d pliki'
    """
  expect merged(before, ["%(count)d file"]) == """
    # Unused plural form: '%(n)d pliki'
    #, fuzzy, python-format
    #| msgid '%(n)d file'
    #| msgid_plural '%(n)d files'
    msgid '%(count)d file'
    msgstr '%(count)d plik'

    #~ {before.replace("\n", "\n#~ ")}
    """
}

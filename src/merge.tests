import ./catalog
import ./po_reader
import ./po_writer

// Merges messages into a catalog of a language with three plural forms. In both catalogs, ' stands
// for a quote. A message is written as context|id/plural, and only needs its id.
fn merged(file: Str, wordings: [Str]) -> Text {
  var messages = Messages()
  for wording in wordings {
    (key, plural) = wording.cut('/')
    (first, second) = key.cut('|')
    context: Text? = if second is none { none } else { first }
    messages[MessageKey { context, id: second else first }] = Message { plural }
  }

  entries = merge(po_reader.read(file.replace("'", "\"")).entries, messages, 3)
  po_writer.write(catalog.Catalog { entries }).replace("\"", "'").trim()
}

test "translations follow the source's order, and new messages are blank" {
  before = """
    #: gone.py:1
    msgid 'Open'
    msgstr 'Ouvrir'
    """
  expect merged(before, ["file/files", "Open", "Quit"]) == """
    msgid 'file'
    msgid_plural 'files'
    msgstr[0] ''
    msgstr[1] ''
    msgstr[2] ''

    msgid 'Open'
    msgstr 'Ouvrir'

    msgid 'Quit'
    msgstr ''
    """
}

test "a retired message is kept if anyone worked on it, and comes back as it was" {
  open = "# Checked\n#, no-wrap\nmsgid 'Open'\nmsgstr 'Ouvrir'"
  retired = merged("{open}\nmsgid 'Quit'\nmsgstr ''\n# Ask\nmsgid 'Help'\nmsgstr ''", [])
  expect retired == """
    # Checked
    #, no-wrap
    #~ msgid 'Open'
    #~ msgstr 'Ouvrir'

    # Ask
    #~ msgid 'Help'
    #~ msgstr ''
    """
  expect merged(retired, ["Open"]).starts_with(open)
}

test "a message that gains a plural needs review" {
  expect merged("msgid 'file'\nmsgstr 'plik'", ["file/files"]) == """
    #, fuzzy
    #| msgid 'file'
    msgid 'file'
    msgid_plural 'files'
    msgstr[0] 'plik'
    msgstr[1] ''
    msgstr[2] ''
    """
}

const plural_file = """
  msgid 'file'
  msgid_plural 'files'
  msgstr[0] 'plik'
  msgstr[1] 'pliki'
  msgstr[2] 'plików'
  """

test "a message whose plural changes needs review" {
  expect merged(plural_file, ["file/Files"])
    == "#, fuzzy\n#| msgid 'file'\n#| msgid_plural 'files'\n"
      + plural_file.replace("files", "Files")
}

test "a message that loses its plural keeps the other forms in comments" {
  expect merged(plural_file, ["file"]) == """
    # Unused plural form: 'pliki'
    # Unused plural form: 'plików'
    #, fuzzy
    #| msgid 'file'
    #| msgid_plural 'files'
    msgid 'file'
    msgstr 'plik'
    """
}

test "a blank translation has nothing to review" {
  expect merged(merged("", ["file/files"]), ["file"]) == "msgid 'file'\nmsgstr ''"
}

// Which reworded messages get a translation, and whose.
import server/scenarios { write_file }
import ./helpers { expect_report, read_catalog, with_french }

test "a message is paired if a wording is close enough, and a tie goes to its own context"
    with scenarios {
  source = """
    _("Show forms")
    _("Remove a link")
    pgettext("menu", "OPEN")
    """
  entries = """
    msgid "Show files"
    msgstr "Afficher les fichiers"
    msgid "Remove a user"
    msgstr "Retirer un utilisateur"
    msgctxt "door"
    msgid "Open"
    msgstr "Ouverte"
    msgctxt "menu"
    msgid "Open"
    msgstr "Ouvrir"
    """
  report = """
    fr.po: 1 new, 2 doubtful, 4 retired, 0 restored
      new       "Remove a link"
      doubtful  "Show forms" (was "Show files")
      doubtful  "OPEN" in "menu" (was "Open" in "menu")
      retired   "Show files"
      retired   "Remove a user"
      retired   "Open" in "door"
      retired   "Open" in "menu"
    """
  with_french(source, entries, () => expect_report("app fr.po", report))
}

test "a rewording that takes two runs leaves the new message blank" with scenarios {
  source = """
    _("Save file")
    _("Save the file")
    """
  first_report = """
    fr.po: 1 new, 0 doubtful, 0 retired, 0 restored
      new       "Save the file"
    """
  second_report = """
    fr.po: 0 new, 0 doubtful, 1 retired, 0 restored
      retired   "Save file"
    """
  with_french(source, "msgid \"Save file\"\nmsgstr \"Enregistrer le fichier\"\n", () => {
    expect_report("app fr.po", first_report)

    write_file("next/m.py", `_("Save the file")`)
    expect_report("next fr.po", second_report)
    expect read_catalog("fr.po").contains("\nmsgid \"Save the file\"\nmsgstr \"\"\n")
  })
}

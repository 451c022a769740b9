// Dropping the retired entries that have been replaced.
import server/scenarios { read_file, run_command, write_file }
import ../main { with_files }
import ./helpers { expect_report, french_header, read_catalog, with_french }

test "predecessors are pruned, and one that comes back is like any message with no entry"
    with scenarios {
  source = """
    _("Save the file")
    ngettext("%d new color", "%d new colors", n)
    _("Help")
    """
  old_source = """
    _("Save file")
    _("Quit")
    _("Help")
    """
  entries = """
    msgid "%d new colour"
    msgid_plural "%d new colours"
    msgstr[0] "%d nouvelle couleur"
    msgstr[1] "%d nouvelles couleurs"
    msgid "Quit"
    msgstr "Quitter"
    # Not Sauvegarder
    msgid "Save file"
    msgstr "Enregistrer le fichier"
    msgid "Help"
    msgstr "Aide"
    """
  report = """
    fr.po: 0 new, 2 doubtful, 3 retired, 0 restored, 2 pruned
      doubtful  "Save the file" (was "Save file")
      doubtful  "%d new color" / "%d new colors" (was "%d new colour" / "%d new colours")
      retired   "%d new colour" / "%d new colours"
      retired   "Quit"
      retired   "Save file"
      pruned    "%d new colour" / "%d new colours"
      pruned    "Save file"
    """
  undone = """
    fr.po: 0 new, 1 doubtful, 2 retired, 1 restored
      doubtful  "Save file" (was "Save file")
      retired   "Save the file"
      retired   "%d new color" / "%d new colors"
      restored  "Quit"
    """
  with_french(source, entries, () => {
    expect_report("--prune app fr.po", report)
    saved = read_catalog("fr.po")
    expect saved.count("#~") == 2 and saved.ends_with("#~ msgid \"Quit\"\n#~ msgstr \"Quitter\"\n")
    expect saved.count("# Not Sauvegarder") == 1

    write_file("old/m.py", old_source)
    expect_report("old fr.po", undone)
  })
}

test "what earlier runs left behind is pruned, and the catalog is saved for that alone"
    with scenarios {
  source = """
    _("Print the page")
    _("Close the window")
    """
  in_use = """
    #: m.py:1
    #, fuzzy
    #| msgid "Print page"
    msgid "Print the page"
    msgstr "Imprimer la page"

    #: m.py:2
    #| msgid "Close window"
    msgid "Close the window"
    msgstr "Fermer la fenêtre"
    """
  replaced = """
    #~ msgid "Close window"
    #~ msgstr "Fermer la fenêtre"

    #~ msgid "Print page"
    #~ msgstr "Imprimer la page"
    """
  others = """
    #~ msgid "Undo"
    #~ msgstr "Annuler"

    #, fuzzy
    #~| msgid "Undo"
    #~ msgid "Undo it"
    #~ msgstr "Annuler"
    """
  german = """
    #: m.py:1
    msgid "Print the page"
    msgstr "Seite drucken"
    #: m.py:2
    msgid "Close the window"
    msgstr "Fenster schließen"
    #~ msgid "Print page"
    #~ msgstr "Seite drucken"
    """
  report = """
    fr.po: 0 new, 1 doubtful, 0 retired, 0 restored, 2 pruned
      doubtful  "Print the page" (was "Print page")
      pruned    "Close window"
      pruned    "Print page"
    de.po: 0 new, 0 doubtful, 0 retired, 0 restored, 0 pruned
    """
  before = "{french_header}\n{in_use}\n\n{replaced}\n\n{others}\n"
  with_files([("app/m.py", source), ("fr.po", before), ("de.po", french_header + german)], () => {
    expect run_command("app fr.po").exit_code == 0 and read_file("fr.po") == before

    expect_report("--prune app fr.po de.po", report)
    expect read_file("fr.po") == "{french_header}\n{in_use}\n\n{others}\n"
    expect read_file("de.po") == french_header + german
  })
}

test "only a retired entry with exactly the named wording is pruned, and it's listed once"
    with scenarios {
  source = """
    pgettext("menu", "Open")
    pgettext("button", "Open")
    _("Copy the link")
    ngettext("One more day", "Some more days", n)
    _("Sign in now")
    _("Sign in")
    """
  entries = """
    msgid "Open"
    msgstr "Ouvrir"
    #, fuzzy
    #| msgctxt "menu"
    #| msgid "Copy link"
    msgid "Copy the link"
    msgstr "Copier le lien"
    #, fuzzy
    #| msgid "One day"
    #| msgid_plural "Some days"
    msgid "One more day"
    msgid_plural "Some more days"
    msgstr[0] "Un jour"
    msgstr[1] "Des jours"
    #, fuzzy
    #| msgid "Sign in"
    msgid "Sign in now"
    msgstr "Se connecter"
    #~ msgid "Copy link"
    #~ msgstr "Copier le lien"
    #~ msgid "One day"
    #~ msgid_plural "Many days"
    #~ msgstr[0] "Un jour"
    #~ msgstr[1] "Des jours"
    #~ msgid "Sign in"
    #~ msgstr "Se connecter"
    """
  report = """
    fr.po: 0 new, 5 doubtful, 1 retired, 1 restored, 1 pruned
      doubtful  "Open" in "menu" (was "Open")
      doubtful  "Open" in "button" (was "Open")
      doubtful  "Copy the link" (was "Copy link" in "menu")
      doubtful  "One more day" / "Some more days" (was "One day" / "Some days")
      doubtful  "Sign in now" (was "Sign in")
      retired   "Open"
      restored  "Sign in"
      pruned    "Open"
    """
  with_french(source, entries, () => expect_report("--prune app fr.po", report))
}

test "pruning keeps the only copy of a translation, so undoing a rewording restores it"
    with scenarios {
  source = """
    _("Hi \{username}")
    _("Save the file")
    _("Print the page")
    """
  old_source = """
    _("Hi \{n}")
    _("Save file")
    _("Print page")
    """
  entries = """
    msgid "Hi \{n}"
    msgstr "Coucou \{n}"
    #| msgid "Save file"
    msgid "Save the file"
    msgstr "Enregistrer le fichier"
    #| msgid "Print page"
    msgid "Print the page"
    msgstr ""
    #~ msgid "Save file"
    #~ msgstr "Enregistrer"
    #~ msgid "Print page"
    #~ msgstr "Imprimer"
    """
  report = """
    fr.po: 0 new, 1 doubtful, 1 retired, 0 restored, 0 pruned
      doubtful  "Hi \{username}" (was "Hi \{n}")
      retired   "Hi \{n}"
    """
  with_french(source, entries, () => {
    expect_report("--prune app fr.po", report)

    write_file("old/m.py", old_source)
    expect run_command("old fr.po").stdout
      .starts_with("fr.po: 0 new, 0 doubtful, 3 retired, 3 restored\n")
  })
}

test "a #| that the merge removes prunes nothing" with scenarios {
  entries = """
    #| msgid "Colour of %s"
    msgid "Color of %s"
    msgstr "Couleur"
    #~ msgid "Colour of %s"
    #~ msgstr "Couleur"
    """
  report = """
    fr.po: 0 new, 1 doubtful, 0 retired, 0 restored, 0 pruned
      doubtful  "Color of %s" [placeholders]
    """
  with_french(`_("Color of %s")`, entries, () => expect_report("--prune app fr.po", report))
}

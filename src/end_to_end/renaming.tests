// Following a placeholder's new name into the translation that's carried.
import server/scenarios { write_file }
import ../po_reader
import ./helpers { expect_report, read_catalog, with_french }

test "a renamed placeholder is followed, and undoing that restores the translation" with scenarios {
  source = """
    _("Welcome back, %(user)s")
    _("Hi \{username}")
    _("\{x} to \{y}")
    _("Delete \{count} files for good?")
    ngettext("One song", "%(count)d songs", n)
    """
  entries = """
    msgid "Welcome back, %(name)s"
    msgstr "Salut %(name)s, name"
    msgid "Hi \{n}"
    msgstr "Coucou \{n:>3}"
    msgid "\{a} to \{b}"
    msgstr "\{a} vers \{b}"
    #, python-format
    msgid "Delete %d files for good?"
    msgstr "Supprimer %d fichiers ?"
    msgid "One song"
    msgid_plural "%(n)d songs"
    msgstr[0] "Une chanson"
    msgstr[1] "%(n)d chansons"
    """
  report = """
    fr.po: 0 new, 5 doubtful, 4 retired, 0 restored
      doubtful  "Welcome back, %(user)s" (was "Welcome back, %(name)s")
      doubtful  "Hi \{username}" (was "Hi \{n}")
      doubtful  "\{x} to \{y}" (was "\{a} to \{b}") [placeholders]
      doubtful  "Delete \{count} files for good?" (was "Delete %d files for good?") [placeholders]
      doubtful  "One song" / "%(count)d songs" (was "One song" / "%(n)d songs") [placeholders]
      retired   "Welcome back, %(name)s"
      retired   "Hi \{n}"
      retired   "\{a} to \{b}"
      retired   "Delete %d files for good?"
    """
  old_source = """
    _("Welcome back, %(name)s")
    _("Hi \{n}")
    _("\{a} to \{b}")
    _("Delete %d files for good?")
    """
  undone = """
    fr.po: 0 new, 0 doubtful, 5 retired, 4 restored
      retired   "Welcome back, %(user)s"
      retired   "Hi \{username}"
      retired   "\{x} to \{y}"
      retired   "Delete \{count} files for good?"
      retired   "One song" / "%(count)d songs"
      restored  "Welcome back, %(name)s"
      restored  "Hi \{n}"
      restored  "\{a} to \{b}"
      restored  "Delete %d files for good?"
    """
  with_french(source, entries, () => {
    expect_report("app fr.po", report)
    write_file("old/m.py", old_source)
    expect_report("old fr.po", undone)
  })
}

test "a renaming goes by the predecessor's own wording, and not by its #|" with scenarios {
  source = """
    _("Sent by \{author}")
    ngettext("%(count)d new message", "%(count)d new messages", n)
    """
  entries = """
    #, fuzzy, python-brace-format
    #| msgid "Sent by \{name}"
    msgid "Sent by \{user}"
    msgstr "Envoyé par \{user}"
    msgid "%(n)d new message"
    msgid_plural "%(n)d new messages"
    msgstr[0] "Un message"
    msgstr[1] "%(n)d messages"
    """
  report = """
    fr.po: 0 new, 2 doubtful, 2 retired, 0 restored
      doubtful  "Sent by \{author}" (was "Sent by \{name}")
      doubtful  "%(count)d new message" / "%(count)d new messages" (was "%(n)d new message" / "%(n)d new messages")
      retired   "Sent by \{user}"
      retired   "%(n)d new message" / "%(n)d new messages"
    """
  with_french(source, entries, () => expect_report("app fr.po", report))
}

test "names that have shifted along aren't renamed, so nobody changes places" with scenarios {
  source = """
    _("\{0} invited \{1}")
    _("Move %(b)s to %(c)s")
    _("Rename \{old} as \{name}")
    ngettext("\{count} song in \{album}", "\{count} songs in \{album}", n)
    """
  entries = """
    msgid "\{1} invited \{2}"
    msgstr "\{1} a invité \{2}"
    msgid "Move %(a)s to %(b)s"
    msgstr "Déplacer %(a)s vers %(b)s"
    msgid "Rename \{old} as \{new}"
    msgstr "Donner le nom \{new} à \{old}"
    msgid "\{n} song in \{album}"
    msgid_plural "\{n} songs in \{album}"
    msgstr[0] "\{album} : une chanson"
    msgstr[1] "\{album} : \{n} chansons"
    """
  report = """
    fr.po: 0 new, 4 doubtful, 4 retired, 0 restored
      doubtful  "\{0} invited \{1}" (was "\{1} invited \{2}") [placeholders]
      doubtful  "Move %(b)s to %(c)s" (was "Move %(a)s to %(b)s") [placeholders]
      doubtful  "Rename \{old} as \{name}" (was "Rename \{old} as \{new}")
      doubtful  "\{count} song in \{album}" / "\{count} songs in \{album}" (was "\{n} song in \{album}" / "\{n} songs in \{album}")
      retired   "\{1} invited \{2}"
      retired   "Move %(a)s to %(b)s"
      retired   "Rename \{old} as \{new}"
      retired   "\{n} song in \{album}" / "\{n} songs in \{album}"
    """
  with_french(source, entries, () => {
    expect_report("app fr.po", report)
    saved = po_reader.read(read_catalog("fr.po")).entries
    expect saved.values()[..4].flat_map(entry => entry.translation.forms) == [
      `{1} a invité {2}`,
      "Déplacer %(a)s vers %(b)s",
      `Donner le nom {name} à {old}`,
      `{album} : une chanson`,
      `{album} : {count} chansons`,
    ]
  })
}

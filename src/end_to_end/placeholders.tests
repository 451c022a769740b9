// Checking a translation's placeholders, and the flags that have gettext check them.
import server/scenarios
import ../main { with_files }
import ../po_reader
import ./helpers { expect_report, polish_header, read_catalog, with_french }

test "forms with other percent placeholders are listed on every run" with scenarios {
  source = """
    _("Hello, %(name)s")
    _("%s has %d points")
    _("%(a)s and %(b)s")
    _("%.1f%% done")
    _("50% off")
    _("%d%% free")
    _("%a %d")
    _("Bye, %(name)s")
    _("Page %(n)d")
    """
  entries = """
    msgid "Hello, %(name)s"
    msgstr "Bonjour, %(nom)s"
    msgid "%s has %d points"
    msgstr "%d points pour %s"
    msgid "%(a)s and %(b)s"
    msgstr "%(b)s, %(a)s et %(b)s"
    msgid "%.1f%% done"
    msgstr "%5.2f %% faits"
    #, python-format
    msgid "50% off"
    msgstr "Remise de 50 %"
    msgid "%d%% free"
    msgstr "%d % libres"
    #, no-python-format
    msgid "%a %d"
    msgstr "%d %a"
    msgid "Bye, %(name)s"
    msgstr "Au revoir"
    msgid "Page %(n)d"
    msgstr "Page %(n)s"
    """
  report = """
    fr.po: 0 new, 5 doubtful, 0 retired, 0 restored
      doubtful  "Hello, %(name)s" [placeholders]
      doubtful  "%s has %d points" [placeholders]
      doubtful  "%d%% free" [placeholders]
      doubtful  "Bye, %(name)s" [placeholders]
      doubtful  "Page %(n)d" [placeholders]
    """
  with_french(source, entries, () => expect_report("app fr.po", report))
}

test "forms with other brace placeholders are listed" with scenarios {
  source = """
    _("\{} of \{}")
    _("\{} to \{}")
    _("Total: \{sum:.2f}")
    _("Hello, \{user.name}")
    _("Type \{\{x}} for \{key}")
    _("Use \{a b}")
    _("%(n)d in \{place}")
    _("Open \{file}")
    _("Close \{file}")
    """
  entries = """
    msgid "\{} of \{}"
    msgstr "\{1} : \{0}"
    msgid "\{} to \{}"
    msgstr "\{} vers \{1}"
    msgid "Total: \{sum:.2f}"
    msgstr "Total : \{sum:,.1f} %"
    msgid "Hello, \{user.name}"
    msgstr "Bonjour, \{user.nom}"
    msgid "Type \{\{x}} for \{key}"
    msgstr "Tapez \{\{y}} pour \{key!r}"
    msgid "Use \{a b}"
    msgstr "Utilisez \{c}"
    msgid "%(n)d in \{place}"
    msgstr "%(n)d dans \{lieu}"
    msgid "Open \{file}"
    msgstr "Ouvrir \{file}}"
    msgid "Close \{file}"
    msgstr ""
    """
  report = """
    fr.po: 0 new, 4 doubtful, 0 retired, 0 restored
      doubtful  "\{} to \{}" [placeholders]
      doubtful  "Hello, \{user.name}" [placeholders]
      doubtful  "%(n)d in \{place}" [placeholders]
      doubtful  "Open \{file}" [placeholders]
    """
  with_french(source, entries, () => expect_report("app fr.po", report))
}

test "a plural's forms may use the placeholders of both texts" with scenarios {
  source = """
    ngettext("One file", "%(n)d files", n)
    ngettext("%d page", "%d pages", n)
    ngettext("One day", "%d days", n)
    ngettext("\{n} user", "\{n} users", n)
    ngettext("\{who} has a cat", "\{n} cats", n)
    """
  entries = """
    msgid "One file"
    msgid_plural "%(n)d files"
    msgstr[0] "Jeden plik"
    msgstr[1] "%(n)d pliki"
    msgstr[2] ""
    msgid "%d page"
    msgid_plural "%d pages"
    msgstr[0] "Jedna strona"
    msgstr[1] "%d strony"
    msgstr[2] "%d stron"
    msgid "One day"
    msgid_plural "%d days"
    msgstr[0] "Jeden dzień"
    msgstr[1] "%d dni"
    msgstr[2] "%d dni"
    msgid "\{n} user"
    msgid_plural "\{n} users"
    msgstr[0] "Jedna osoba"
    msgstr[1] "\{n} osoby"
    msgstr[2] "\{ile} osób"
    msgid "\{who} has a cat"
    msgid_plural "\{n} cats"
    msgstr[0] "\{who} ma kota"
    msgstr[1] "\{who} ma \{n} koty"
    msgstr[2] "\{n} kotów"
    """
  report = """
    pl.po: 0 new, 3 doubtful, 0 retired, 0 restored
      doubtful  "One file" / "%(n)d files"
      doubtful  "%d page" / "%d pages" [placeholders]
      doubtful  "\{n} user" / "\{n} users" [placeholders]
    """
  with_files([("app/m.py", source), ("pl.po", polish_header + entries)], () => {
    expect_report("app pl.po", report)
  })
}

test "a restored entry is checked, and a faulty one only keeps an open review's #|" with scenarios {
  source = """
    _("Color of %s")
    _("Center on %s")
    _("Quit %s")
    _("Print %s")
    """
  entries = """
    #| msgid "Colour of %s"
    msgid "Color of %s"
    msgstr "Couleur"
    #, fuzzy
    #| msgid "Centre on %s"
    msgid "Center on %s"
    msgstr "Centrer"
    #~ msgid "Quit %s"
    #~ msgstr "Quitter %d"
    #~ msgid "Print %s"
    #~ msgstr "Imprimer %s"
    msgid "Undo %s"
    msgstr "Annuler"
    """
  report = """
    fr.po: 0 new, 3 doubtful, 1 retired, 1 restored
      doubtful  "Color of %s" [placeholders]
      doubtful  "Center on %s" (was "Centre on %s") [placeholders]
      doubtful  "Quit %s" [placeholders]
      retired   "Undo %s"
      restored  "Print %s"
    """
  with_french(source, entries, () => expect_report("app fr.po", report))
}

test "a message that's invalid in a style keeps the flag that it had, and gains none"
    with scenarios {
  source = """
    _("%(n)ld files")
    _("Size: %(größe)s")
    _("Total \{n:\{width}}")
    _("Help")
    _("%.f km")
    _("Everything is 50% off")
    _("100% sure")
    _("%ld bytes")
    """
  entries = """
    #, python-format
    msgid "%(n)ld files"
    msgstr "%(x)ld f"
    #, python-format
    msgid "Size: %(größe)s"
    msgstr "Taille : %(größe)s"
    #, python-brace-format
    msgid "Total \{n:\{width}}"
    msgstr "Somme \{n:\{width}}"
    #, python-format
    msgid "Help"
    msgstr "Aide"
    #, python-format
    msgid "Everything is %d%% off"
    msgstr "Tout est à -%d %%"
    #, python-format, no-python-format
    msgid "100% sure"
    msgstr "Sûr à 100 %"
    msgid "%ld bytes"
    msgstr "%ld octets"
    #, python-format
    #~ msgid "%.f km"
    #~ msgstr "%.f km"
    """
  report = """
    fr.po: 0 new, 1 doubtful, 1 retired, 1 restored
      doubtful  "Everything is 50% off" (was "Everything is %d%% off")
      retired   "Everything is %d%% off"
      restored  "%.f km"
    """
  with_french(source, entries, () => {
    expect_report("app fr.po", report)
    saved = po_reader.read(read_catalog("fr.po")).entries
    expect saved.map((_, entry) => entry.translation.flags.join(", ")) == [
      "python-format",
      "python-format",
      "python-brace-format",
      "",
      "python-format",
      "",
      "no-python-format",
      "",
      "python-format",  // the retired entry
    ]
  })
}

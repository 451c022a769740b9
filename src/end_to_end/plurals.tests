// Fitting plural entries to the header, and marking those that have a blank form.
import server/scenarios { read_file }
import ../main { with_files }
import ./helpers { counted, counting, expect_report, header_entry, header_with, polish_header }

test "an entry with too few plural forms gets blank ones, and needs review if it has text"
    with scenarios {
  before = polish_header
    + counted("page", ["%d strona", "%d strony"])
    + counted("user", ["", ""])
    + counted("day", ["%d dzień", "%d dni", ""])
  after = polish_header
    + counted("page", ["%d strona", "%d strony", ""], "#: m.py:1\n#, fuzzy, python-format\n")
    + counted("user", ["", "", ""], "#: m.py:2\n#, python-format\n")
    + counted("day", ["%d dzień", "%d dni", ""], "#: m.py:3\n#, fuzzy, python-format\n")
  report = """
    pl.po: 0 new, 2 doubtful, 0 retired, 0 restored
      doubtful  "%d page" / "%d pages"
      doubtful  "%d day" / "%d days"
    """
  with_files([("app/m.py", counting(["page", "user", "day"])), ("pl.po", before)], () => {
    expect_report("app pl.po", report)
    expect read_file("pl.po") == after
  })
}

test "only blank forms are removed, and only where the header gives Plural-Forms" with scenarios {
  japanese_header = header_with("nplurals=1; plural=0;")
  japanese = japanese_header
    + counted("page", ["%dページ", "%d頁"])
    + counted("user", ["", ""])
    + counted("day", ["%d日", ""])
  bare = counted("page", ["%d strona", "%d strony", "%d stron"])
    + counted("user", ["", ""])
    + counted("day", ["%d dni"])
  report = """
    ja.po: 0 new, 2 doubtful, 0 retired, 0 restored
      doubtful  "%d page" / "%d pages"
      doubtful  "%d day" / "%d days"
    bare.po: 0 new, 0 doubtful, 0 retired, 0 restored
    """
  source = counting(["page", "user", "day"])
  with_files([("app/m.py", source), ("ja.po", japanese), ("bare.po", bare)], () => {
    expect_report("app ja.po bare.po", report)
    expect read_file("ja.po")
      == japanese_header
        + counted("page", ["%dページ", "%d頁"], "#: m.py:1\n#, fuzzy, python-format\n")
        + counted("user", [""], "#: m.py:2\n#, python-format\n")
        + counted("day", ["%d日"], "#: m.py:3\n#, fuzzy, python-format\n")
    expect read_file("bare.po")
      == header_entry
        + counted("page", ["%d strona", "%d strony", "%d stron"], "#: m.py:1\n#, python-format\n")
        + counted("user", ["", ""], "#: m.py:2\n#, python-format\n")
        + counted("day", ["%d dni"], "#: m.py:3\n#, python-format\n")
  })
}

test "a restored entry is fitted but a retired one isn't, and only an open review keeps its #|"
    with scenarios {
  reviewed = "#| msgid \"%d colour\"\n#| msgid_plural \"%d colours\"\n"
  doubtful = "#| msgid \"%d catalogue\"\n#| msgid_plural \"%d catalogues\"\n"
  retired = counted("file", ["%d plik", "%d pliki"], mark: "#~ ")
  before = polish_header
    + counted("color", ["%d kolor", "%d kolory"], reviewed)
    + counted("catalog", ["%d katalog", "%d katalogi"], "#, fuzzy\n{doubtful}")
    + counted("page", ["%d strona", "%d strony"], mark: "#~ ")
    + counted("day", ["%d dzień", "%d dni", "%d dni"], mark: "#~ ")
    + retired
  report = """
    pl.po: 0 new, 3 doubtful, 0 retired, 1 restored
      doubtful  "%d color" / "%d colors"
      doubtful  "%d catalog" / "%d catalogs" (was "%d catalogue" / "%d catalogues")
      doubtful  "%d page" / "%d pages"
      restored  "%d day" / "%d days"
    """
  source = counting(["color", "catalog", "page", "day"])
  with_files([("app/m.py", source), ("pl.po", before)], () => {
    expect_report("app pl.po", report)
    expect read_file("pl.po")
      == polish_header
        + counted("color", ["%d kolor", "%d kolory", ""], "#: m.py:1\n#, fuzzy, python-format\n")
        + counted(
          "catalog",
          ["%d katalog", "%d katalogi", ""],
          "#: m.py:2\n#, fuzzy, python-format\n{doubtful}",
        )
        + counted("page", ["%d strona", "%d strony", ""], "#: m.py:3\n#, fuzzy, python-format\n")
        + counted("day", ["%d dzień", "%d dni", "%d dni"], "#: m.py:4\n#, python-format\n")
        + retired
  })
}

test "a plural that's only partly translated is listed on every run" with scenarios {
  source = counting(["page", "user", "color", "catalog", "song", "day", "file"]) + `_("Photo")`
  reviewed = "#| msgid \"%d colour\"\n#| msgid_plural \"%d colours\"\n"
  doubtful = "#, fuzzy\n#| msgid \"%d catalogue\"\n#| msgid_plural \"%d catalogues\"\n"
  before = polish_header
    + counted("page", ["%d strona", "%d strony", ""])
    + counted("user", ["", "", ""])
    + counted("color", ["", "%d kolory", "%d kolorów"], reviewed)
    + counted("catalog", ["%d katalog", "", "%d katalogów"], doubtful)
    + counted("song", ["%d utwór", "%s utwory", ""])
    + counted("file", ["%d plik", "%d pliki", "%d plików"])
    + "\n# Unused plural form: \"Zdjęcia\"\nmsgid \"Photo\"\nmsgstr \"\"\n"
    + counted("day", ["%d dzień", "%d dni", ""], mark: "#~ ")
  report = """
    pl.po: 0 new, 5 doubtful, 0 retired, 0 restored
      doubtful  "%d page" / "%d pages"
      doubtful  "%d color" / "%d colors"
      doubtful  "%d catalog" / "%d catalogs" (was "%d catalogue" / "%d catalogues")
      doubtful  "%d song" / "%d songs" [placeholders]
      doubtful  "%d day" / "%d days"
    """
  with_files([("app/m.py", source), ("pl.po", before)], () => expect_report("app pl.po", report))
}

test "a blank form needs review without Plural-Forms too" with scenarios {
  before = "msgid \"\"\nmsgstr \"Content-Type: text/plain\\nLanguage: de\\n\"\n"
    + counted("page", ["%d Seite", ""])
    + counted("day", ["%d Tag", "%d Tage"])
  report = """
    de.po: 0 new, 1 doubtful, 0 retired, 0 restored
      doubtful  "%d page" / "%d pages"
    """
  source = counting(["page", "day"])
  with_files([("app/m.py", source), ("de.po", before)], () => expect_report("app de.po", report))
}

test "a message that gains or loses a plural keeps all of its translation, for review"
    with scenarios {
  source = """
    _("file")
    ngettext("page", "pages", n)
    """
  before = """
    {polish_header}
    msgid "file"
    msgid_plural "files"
    msgstr[0] "plik"
    msgstr[1] "pliki"
    msgstr[2] "plików"

    msgid "page"
    msgstr "strona"

    msgid "Draft"
    msgstr ""
    """
  after = """
    {polish_header}
    # Unused plural form: "pliki"
    # Unused plural form: "plików"
    #: m.py:1
    #, fuzzy
    #| msgid "file"
    #| msgid_plural "files"
    msgid "file"
    msgstr "plik"

    #: m.py:2
    #, fuzzy
    #| msgid "page"
    msgid "page"
    msgid_plural "pages"
    msgstr[0] "strona"
    msgstr[1] ""
    msgstr[2] ""

    """
  report = """
    pl.po: 0 new, 2 doubtful, 1 retired, 0 restored
      doubtful  "file" (was "file" / "files")
      doubtful  "page" / "pages" (was "page")
      retired   "Draft"
    """
  with_files([("app/m.py", source), ("pl.po", before)], () => {
    expect_report("app pl.po", report)
    expect read_file("pl.po") == after
  })
}

// Finding the messages in the source.
import server/scenarios { read_file, run_command, write_file }
import ../main { with_files }
import ./helpers { expect_report, header_entry, read_catalog, with_french }

test "a team can name its own functions and its own tag" with scenarios {
  source = "# i18n: short\ntr('a')\ntrn(n, 'b', 'bs', 'c')"
  japanese = "msgid \"\"\nmsgstr \"Plural-Forms: nplurals=1; plural=0;\""
  with_files([("app/a.py", source), ("ja.po", japanese)], () => {
    expect run_command("app ja.po -k tr -k trn:2,3,4c --note-tag i18n:").exit_code == 0
    expect read_catalog("ja.po").ends_with("""
      #. i18n: short
      #: a.py:2
      msgid "a"
      msgstr ""

      #: a.py:3
      msgctxt "c"
      msgid "b"
      msgid_plural "bs"
      msgstr[0] ""

      """)
  })
}

test "a call with a domain keeps its message in use, whatever the domain is" with scenarios {
  source = """
    dgettext("app", "Save")
    gettext.dngettext(DOMAIN, "%d page", "%d pages", n)
    dpgettext("app", "menu", "Open")
    dpgettext("other", "menu", "Open")
    pgettext("menu", "Open")
    dnpgettext("app", "disk", "%d file", "%d files", n)
    dgettext("app", label)
    """
  report = """
    fr.po: 3 new, 0 doubtful, 0 retired, 0 restored
      new       "%d page" / "%d pages"
      new       "Open" in "menu"
      new       "%d file" / "%d files" in "disk"
    """
  stderr = "msgupdate: app/m.py:7: warning: skipped a call whose message isn't literal text\n"
  with_french(source, "\nmsgid \"Save\"\nmsgstr \"Enregistrer\"\n", () => {
    expect_report("app fr.po", report, stderr)
  })
}

test "a file with a note may end with a backslash and then a line of spaces" with scenarios {
  report = """
    fr.po: 1 new, 0 doubtful, 0 retired, 0 restored
      new       "Save"
    """
  source = "# Translators: a button\nprint(_(\"Save\")) \\\n    "
  with_files([("app/m.py", source), ("fr.po", "")], () => {
    expect_report("app fr.po", report)
    expect read_file("fr.po")
      == "{header_entry}\n#. Translators: a button\n#: m.py:2\nmsgid \"Save\"\nmsgstr \"\"\n"
  })
}

test "a method and a sum of texts are found, and a note for no message gets a warning"
    with scenarios {
  source = """
    # i18n: a verb
    self.tr("Open")
    trn(n, "%d disk", "%d disks", "drive")
    tr("Save " + "all")
    # i18n: for no message
    x = 1
    """
  report = """
    fr.po: 3 new, 0 doubtful, 0 retired, 0 restored
      new       "Open"
      new       "%d disk" / "%d disks" in "drive"
      new       "Save all"
    """
  problem = "skipped a note for translators that isn't beside or above a message"
  stderr = "msgupdate: app/m.py:5: warning: {problem}\n"
  with_files([("app/m.py", source), ("fr.po", "")], () => {
    expect_report("-k tr -k trn:2,3,4c --note-tag i18n: app fr.po", report, stderr)
    expect read_catalog("fr.po").contains("\n#. i18n: a verb\n#: m.py:2\nmsgid \"Open\"\n")
  })
}

test "only the .py files that aren't excluded are read, so other files' messages are retired"
    with scenarios {
  entries = """
    msgid "Open"
    msgstr "Ouvrir"
    msgid "Close"
    msgstr "Fermer"
    """
  report = """
    fr.po: 0 new, 0 doubtful, 1 retired, 0 restored
      retired   "Close"
    """
  with_french(`_("Open")`, entries, () => {
    write_file("app/tests/t.py", "print 'Python 2'")
    write_file("app/.venv/v.py", `_("Hidden")`)
    write_file("app/env/site-packages/p.py", `_("Theirs")`)
    write_file("app/window.pyw", `_("Close")`)
    expect_report("-x tests/ app fr.po", report)
  })
}

// A small project, whose catalog is a release behind, for the tests that don't mind what's in it.
import ../main { with_files }
import ./helpers { header_entry }

pub const french = """
  {header_entry}
  msgid "Open"
  msgstr "Ouvrir"

  msgid "Print"
  msgstr "Imprimer"

  """

pub const updated_french = """
  {header_entry}
  #. Translators: a verb
  #: main.py:2
  msgid "Open"
  msgstr "Ouvrir"

  #: ui/menu.py:1
  msgid "Quit"
  msgstr ""

  #~ msgid "Print"
  #~ msgstr "Imprimer"

  """

pub fn with_project(scene: fn()) {
  with_files(
    [
      ("app/main.py", "# Translators: a verb\n_('Open')"),
      ("app/ui/menu.py", "_('Quit')"),
      ("app/notes.txt", "_('Not Python')"),
      ("next/main.py", "_('Print')"),
      ("fr.po", french),
    ],
    scene,
  )
}

// Which catalogs and headers are refused, and that nothing is written then.
import server/scenarios { CommandResult, read_file, run_command }
import ../main { with_files }
import ./helpers { counted, counting, expect_report, french_header, with_french }

test "a catalog with a NUL is refused, with the NUL's line, and nothing is written" with scenarios {
  (entry, line) = each(
    ("msgid \"Save\\0x\"\nmsgstr \"Enregistrer\"\n", 6),
    ("#~ msgid \"Quit\"\n#~ msgstr \"\"\n#~ \"Quit\\x00ter\"\n", 8),
  )
  before = "{french_header}\n{entry}"
  stderr = "msgupdate: fr.po:{line}: a string can't have a NUL, since gettext would end it there\n"
  with_files([("app/m.py", `_("Save")`), ("de.po", ""), ("fr.po", before)], () => {
    expect run_command("app de.po fr.po") == CommandResult { exit_code: 1, stderr }
    expect read_file("de.po") == "" and read_file("fr.po") == before
  })
}

test "an escape that only looks like a NUL is accepted" with scenarios {
  entry = [`msgid "Type \\0 for the match"`, `msgstr "Tapez\040\\0 pour le tout"`].join("\n")
  with_french(`_(r"Type \0 for the match")`, "\n{entry}\n", () => {
    expect_report("app fr.po", "fr.po: 0 new, 0 doubtful, 0 retired, 0 restored")
  })
}

test "a header isn't changed if the next field has run into its Content-Type" with scenarios {
  (content_type, next_field) = each(
    ("text/plain", "Plural-Forms: nplurals=3; plural=n==1?0:n<5?1:2;"),
    ("text/plain; charset=CHARSET; ", "Language: pl"),
  )
  before = "msgid \"\"\nmsgstr \"\"\n\"Content-Type: {content_type}\"\n\"{next_field}\\n\"\n"
    + counted("file", ["%d plik", "%d pliki", "%d plikow"])
  problem = `the header's Content-Type has a second colon, so a \n may be missing after it`
  with_files([("app/m.py", counting(["file"])), ("de.po", ""), ("pl.po", before)], () => {
    expect run_command("app de.po pl.po")
      == CommandResult { exit_code: 1, stderr: "msgupdate: pl.po: {problem}\n" }
    expect read_file("de.po") == "" and read_file("pl.po") == before
  })
}

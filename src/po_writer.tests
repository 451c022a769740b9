import ./catalog { Message, Translation }

test "every part of an entry is written, in gettext's order" {
  entry = Entry {
    message: Message { plural: "%d files", notes: ["Translators: a", ""], references: ["a.py:1"] },
    translation: Translation {
      forms: ["un", "deux"],
      unused_forms: ["trois"],
      comments: [" Ask Zoé"],
      flags: ["python-format"],
      needs_review: true,
      made_for: Wording { key: MessageKey { id: "file" } },
    },
  }

  entries = Map.of_pairs([(MessageKey { context: "disk", id: "%d file" }, entry)])
  expect write(Catalog { entries }) == """
    # Ask Zoé
    # Unused plural form: "trois"
    #. Translators: a
    #.
    #: a.py:1
    #, fuzzy, python-format
    #| msgid "file"
    msgctxt "disk"
    msgid "%d file"
    msgid_plural "%d files"
    msgstr[0] "un"
    msgstr[1] "deux"

    """
}

test "each line of a retired entry is marked" {
  translation = Translation { forms: ["x\ny"], made_for: Wording { key: MessageKey { id: "b" } } }
  entry = Entry { message: Message {}, translation, is_retired: true }
  entries = Map.of_pairs([(MessageKey { id: "a" }, entry)])
  expect write(Catalog { entries, closing_comments: ["# The end"] }) == """
    #~| msgid "b"
    #~ msgid "a"
    #~ msgstr ""
    #~ "x\\n"
    #~ "y"

    # The end

    """
}

test "no comment ends with a backslash" {
  entry = Entry {
    message: Message { notes: [`in C:\`] },
    translation: Translation { comments: [` in D:\`] },
  }

  entries = Map.of_pairs([(MessageKey { id: "a" }, entry)])
  expect write(Catalog { entries, closing_comments: [`# in E:\`] }).lines()
    == [`# in D:\ `, `#. in C:\ `, `msgid "a"`, `msgstr ""`, "", `# in E:\ `]
}

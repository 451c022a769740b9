fn extract(source: Str, own_keywords: [Keyword] = []) -> (Messages, List<Warning>) {
  var extraction = Extraction.new(own_keywords, "Translators:")
  warnings = extraction.add_file("a.py", source)
  (extraction.messages, warnings)
}

fn wordings_in(source: Str, own_keywords: [Keyword] = []) -> List<Wording> {
  extract(source, own_keywords).0.map((key, message) => Wording { key, plural: message.plural })
}

test "plurals and contexts are taken from their arguments" {
  expect wordings_in(
    `_("a"); ngettext("b", "bs", n); pgettext("", "a"); npgettext("c", "a", "as", n)`
  )
    == [
      Wording { key: MessageKey { id: "a" } },
      Wording { key: MessageKey { id: "b" }, plural: "bs" },
      Wording { key: MessageKey { context: "", id: "a" } },
      Wording { key: MessageKey { context: "c", id: "a" }, plural: "as" },
    ]
}

test "the team's own function is found" {
  expect wordings_in(`tr(user, "a", "menu")`, [Keyword { function: "tr", id: 2, context: 3 }])
    == [Wording { key: MessageKey { context: "menu", id: "a" } }]
}

test "a message has one reference for each line that uses it" {
  var extraction = Extraction.new([], "Translators:")
  _ = extraction.add_file("a.py", "_('a') + _('a')\n_('a')")
  _ = extraction.add_file("my app/b\n.py", "_('a')")
  expect extraction.messages.values()
    == [Message { references: ["a.py:1", "a.py:2", "my%20app/b\u{fffd}.py:1"] }]
}

test "a message keeps the first plural that it's given" {
  (messages, warnings) = extract("_('a')\nngettext('a', 'b', n)\n_('a')\nngettext('a', 'c', n)")
  expect messages.values().map(message => (message.plural, message.references.size)) == [("b", 4)]
  expect warnings == [Warning { line: 4, problem: :other_plural }]
}

test "a call that can't go in a catalog is skipped, with a warning" {
  (source, problem) = each(
    (`_(f"a {b}")`, Problem.not_literal),
    (`_()`, Problem.not_literal),
    (`ngettext("a", b, n)`, Problem.not_literal),
    (`pgettext(context, "a")`, Problem.not_literal),
    (`_("")`, Problem.empty),
    (`_("a\0")`, Problem.reserved_character),
    (`pgettext("\4", "a")`, Problem.reserved_character),
  )
  (messages, warnings) = extract(source)
  expect messages.is_empty() and warnings == [Warning { line: 1, problem }]
}

// Returns each message's text and then its notes, with a | between lines.
fn notes_in(source: Str) -> List<Text> {
  extract(source).0.map((key, message) => ([key.id] + message.notes).join("|"))
}

test "a note runs from its tag to the end of its comment lines" {
  source = """
    # Not for them.
    # TRANSLATORS: one
    #
    #   two

    # Nor this.
    x = _("a"), _("b")
    y = _("c"), "# Translators: in a string"
    """
  expect notes_in(source) == ["a|TRANSLATORS: one||two", "b|TRANSLATORS: one||two", "c"]
}

test "a note beside code isn't for the next statement" {
  source = """
    _("a")  # Translators: one
            # two
    # Not for them.
    _("b")  # Translators: three
    _("c")  # Nor this.
    """
  expect notes_in(source) == ["a|Translators: one|two", "b|Translators: three", "c"]
}

test "a note is for the nearest message of a long statement" {
  source = """
    # Translators: one
    field = Field(
        _("a"),
        _("b"),
        help=_(
            # Translators: two
            "c"
        ),
    )
    """
  expect notes_in(source) == ["a|Translators: one", "b", "c|Translators: two"]
}

test "a message gets each of its notes once" {
  source = "_('a') # Translators: 1\n_('a') # Translators: 2\n_('a') # Translators: 1"
  expect notes_in(source) == ["a|Translators: 1|Translators: 2"]
}

test "a note that's near no message gets a warning" {
  source = "# Translators: one\ndef f():\n  _('a')\n# Translators: two"
  expect notes_in(source) == ["a"]
  expect extract(source).1
    == [Warning { line: 1, problem: :stray_note }, Warning { line: 4, problem: :stray_note }]
}

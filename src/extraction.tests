fn extract(source: Str, own_keywords: OwnKeywords = []) -> (Messages, List<Warning>) {
  var extraction = Extraction.new(own_keywords, "Translators:")
  warnings = extraction.add_file("a.py", source)
  (extraction.messages, warnings)
}

fn wordings_in(source: Str, own_keywords: OwnKeywords = []) -> List<Wording> {
  extract(source, own_keywords).0.map((key, message) => Wording { key, plural: message.plural })
}

test "plurals and contexts are taken from their arguments" {
  expect wordings_in(
    `_("a"); ngettext("b", "bs", n); pgettext("", "a"); npgettext("c", "a", "as", n)`
  )
    == [
      Wording { key: MessageKey { id: "a" } },
      Wording { key: MessageKey { id: "b" }, plural: "bs" },
      Wording { key: MessageKey { context: "", id: "a" } },
      Wording { key: MessageKey { context: "c", id: "a" }, plural: "as" },
    ]
}

test "the team's own function is found" {
  expect wordings_in(`tr(user, "a", "menu")`, [Keyword { function: "tr", id: 2, context: 3 }])
    == [Wording { key: MessageKey { context: "menu", id: "a" } }]
}

test "a message has one reference for each line that uses it" {
  var extraction = Extraction.new([], "Translators:")
  _ = extraction.add_file("a.py", "_('a') + _('a')\n_('a')")
  _ = extraction.add_file("my app/b\n.py", "_('a')")
  expect extraction.messages.values()
    == [Message { references: ["a.py:1", "a.py:2", "my%20app/b\u{fffd}.py:1"] }]
}

test "a message keeps the first plural that it's given" {
  (messages, warnings) = extract("_('a')\nngettext('a', 'b', n)\n_('a')\nngettext('a', 'c', n)")
  expect messages.values().map(message => (message.plural, message.references.size)) == [("b", 4)]
  expect warnings == [Warning { line: 4, problem: :other_plural }]
}

test "a call that can't go in a catalog is skipped, with a warning" {
  (source, problem) = each(
    (`_(f"a {b}")`, Problem.not_literal),
    (`_()`, Problem.not_literal),
    (`ngettext("a", b, n)`, Problem.not_literal),
    (`pgettext(context, "a")`, Problem.not_literal),
    (`_("")`, Problem.empty),
    (`_("a\0")`, Problem.reserved_character),
    (`pgettext("\4", "a")`, Problem.reserved_character),
  )
  (messages, warnings) = extract(source)
  expect messages.is_empty() and warnings == [Warning { line: 1, problem }]
}

// Returns each message's text and then its notes, with a | between lines.
fn notes_in(source: Str) -> List<Text> {
  extract(source).0.map((key, message) => ([key.id] + message.notes).join("|"))
}

test "a note runs from its tag to the end of its comment lines" {
  source = """
    # Not for them.
    # TRANSLATORS: one
    #
    #   two

    # Nor this.
    x = _("a"), _("b")
    y = _("c"), "# Translators: in a string"
    """
  expect notes_in(source) == ["a|TRANSLATORS: one||two", "b|TRANSLATORS: one||two", "c"]
}

test "a note beside code isn't for the next statement" {
  source = """
    _("a")  # Translators: one
            # two
    # Not for them.
    _("b")  # Translators: three
    _("c")  # Nor this.
    """
  expect notes_in(source) == ["a|Translators: one|two", "b|Translators: three", "c"]
}

test "a note is for the nearest message of a long statement" {
  source = """
    # Translators: one
    field = Field(
        _("a"),
        _("b"),
        help=_(
            # Translators: two
            "c"
        ),
    )
    """
  expect notes_in(source) == ["a|Translators: one", "b", "c|Translators: two"]
}

test "a note on a message inside another's call is just for that message" {
  source = """
    # Translators: a question
    _("Delete %(name)s?",
      # Translators: a file with no name
      name=name or _("Untitled"))
    """
  expect notes_in(source)
    == ["Delete %(name)s?|Translators: a question", "Untitled|Translators: a file with no name"]
}

test "a note beside a closing parenthesis is for that call" {
  expect notes_in("[_(\n  'a'\n),  # Translators: one\n_('b')]") == ["a|Translators: one", "b"]
}

test "a call at the end of a chain is on the line of its function's name" {
  source = "(dialog\n  .titled(_('a'))  # Translators: one\n  .gettext('b'))"
  expect extract(source).0.values() == [
    Message { notes: ["Translators: one"], references: ["a.py:2"] },
    Message { references: ["a.py:3"] },
  ]
}

test "a message gets each of its notes once" {
  source = "_('a') # Translators: 1\n_('a') # Translators: 2\n_('a') # Translators: 1"
  expect notes_in(source) == ["a|Translators: 1|Translators: 2"]
}

test "a note doesn't get a file refused for a backslash that Python allows" {
  expect notes_in("if x:\n    y = 1\n  \\\n\n    _('a')  # Translators: one")
    == ["a|Translators: one"]
}

test "a note that's near no message gets a warning" {
  source = "# Translators: one\ndef f():\n  _('a')\n# Translators: two"
  expect notes_in(source) == ["a"]
  expect extract(source).1
    == [Warning { line: 1, problem: :stray_note }, Warning { line: 4, problem: :stray_note }]
}

// Each $ stands for what's nested there. The place is on one line, unless it has a \n.
table Statement | template: Str {
  plain         | "$"
  default_value | "def f(x=$): pass"
  keyword_only  | "async def f(*, x=$): pass"
  annotation    | "def f() -> $: pass"
  decorator     | "@route($)\ndef f(): pass"
  class_keyword | "class C(B, label=$): pass"
  method        | "class C:\n\tdef f(self):\n\t\treturn $"
  dead_code     | "if False:\n  pass\nelif 0:\n  x: str = $"
  loop_else     | "for x in y: pass\nelse: x += $"
  handler       | "try: pass\nexcept* E: raise E($) from None"
  finally_block | "try: pass\nfinally: assert x, $"
  with_item     | "with a, dialog($) as b: pass"
  case_guard    | "match x:\n  case 1 if $: pass"
  target        | "del x[$]"
  continued     | "x = 1; y = \\\n  $"
  after_string  | "'''\n_('no')\n\u{c}\u{2028}'''\n$  # _('no')"
}

table Expression | template: Str {
  argument       | "f(1, $)"
  named          | "f(key=$)"
  starred        | "f(*$)"
  receiver       | "$.format(x)"
  formatted      | "($ % x)"
  dict_key       | "\{$: 1}"
  comprehension  | "[x for x in y if $]"
  lambda_body    | "(lambda: $)"
  conditional    | "(a if b else $)"
  walrus         | "(x := $)"
  slice          | "x[1:$]"
  next_line      | "[\n  $,\n]"
  count          | "ngettext('outer', 'outers', $)"
}

// Every function that README.md lists, with C, M and P for its context, message and plural.
const signatures: List<Text> = [
  "_(M)",
  "N_(M)",
  "gettext_noop(M)",
  "gettext(M)",
  "lazy_gettext(M)",
  "gettext_lazy(M)",
  "ngettext(M, P, n)",
  "lazy_ngettext(M, P, n)",
  "ngettext_lazy(M, P, n)",
  "pgettext(C, M)",
  "lazy_pgettext(C, M)",
  "pgettext_lazy(C, M)",
  "npgettext(C, M, P, n)",
  "lazy_npgettext(C, M, P, n)",
  "npgettext_lazy(C, M, P, n)",
  "dgettext('app', M)",
  "dngettext(domain, M, P, n)",
  "dpgettext(domain, C, M)",
  "dnpgettext('app', C, M, P, n)",
]

table Owner | prefix: Str {
  nobody    | ""
  a_module  | "gettext."
  a_result  | "self.catalogs[0].get()."
}

// Each # stands for a number, which makes the text unique.
table Spelling | source: Str         | text: Str {
  single       | `'a #'`             | "a #"
  escaped      | `"\"\u00e9\x21\n#"` | "\"é!\n#"
  raw          | `r'\n#'`            | `\n#`
  adjacent     | "(u'語'\n \"#\")"   | "語#"
  sum          | `'a' + (' ' + '#')` | "a #"
  triple       | "''' a\n  # '''"    | " a\n  # "
}

type Signature = Int where 0 <= it < 19
type Nesting = List<Expression> where it.size <= 4

data Use {
  statement: Statement,
  nesting: Nesting,
  owner: Owner,
  signature: Signature,
  spelling: Spelling,
}

// Checks that a file of these calls gives exactly their messages, each with its line.
fn check_calls(calls: [Use], line_end: Str) {
  var source = "", expected = Messages()
  for index, use in calls {
    var template: Text = use.statement.template
    for expression in use.nesting { template = template.replace("$", expression.template) }

    signature = signatures[use.signature]
    var call = use.owner.prefix + signature
    for role in ["C", "M", "P"] {
      call = call.replace(role, use.spelling.source.replace("#", "{index}{role.lower_ascii()}"))
    }

    line = 1 + source.count("\n") + template.cut('$').0.count("\n")
    source.add(template.replace("$", call) + "\n")

    text = use.spelling.text
    context: Text? = if signature.has('C') { text.replace("#", "{index}c") } else { none }
    plural: Text? = if signature.has('P') { text.replace("#", "{index}p") } else { none }
    expected[MessageKey { context, id: text.replace("#", "{index}m") }] = Message {
      plural,
      references: ["a.py:{line}"],
    }
  }

  (messages, warnings) = extract(source.replace("\n", line_end))
  expect warnings == []
  expect messages.has(MessageKey { id: "outer" }) == calls.any(use => use.nesting.has(:count))
  expect messages.filter_map((key, message) => if key.id == "outer" {
    none
  } else {
    some((key, message))
  }) == expected.map((key, message) => (key, message))
}

test "every call is found, wherever it is and however it's spelled" (
  calls: List<Use>,
  is_crlf: Bool,
) {
  check_calls(calls, if is_crlf { "\r\n" } else { "\n" })
}

test "each function is found in each place" {
  signature: Signature = each(0..19)
  var calls = List<Use>()
  for statement in Statement.all {
    for expression in Expression.all {
      calls.push(Use {
        statement,
        nesting: [expression],
        owner: :nobody,
        signature,
        spelling: :single,
      })
    }
  }

  check_calls(calls, "\n")
}

// Each $ stands for the lines that are nested there, and each M for a message of its own.
table Surrounding | lines: Str {
  other_call      | "f(\n$\n)"
  count           | "ngettext(M, 'plural',\n$\n)"
  named           | "_(M, name=(\n$\n))"
  before_text     | "tr((\n$\n), M)"
  receiver        | "(\n$\n)\n._(M)"
  left_operand    | "(\n$\n) + _(M)"
  right_operand   | "_(M\n) % (\n$\n)"
}

type NotePlace = nowhere | above | beside
data Layer { surrounding: Surrounding, note: NotePlace }
type Layers = List<Layer> where it.size <= 8

test "each message gets just its own note, however the calls are nested" (layers: Layers) {
  var source = "(\n$\n)", expected = Map<Text, List<Text>>()
  for index, layer in layers {
    note = "Translators: {index}"
    lines = layer.surrounding.lines.lines().map(line => {
      code = line.replace("M", "'{index}'")
      match if line.has('M') { layer.note } else { NotePlace.nowhere } {
        :nowhere => code
        :above => "# {note}\n{code}"
        :beside => "{code}  # {note}"
      }
    })

    source = source.replace("$", lines.join("\n"))
    if layer.surrounding.lines.has('M') {
      expected["{index}"] = if layer.note is :nowhere { [] } else { [note] }
    }
  }

  (messages, warnings) = extract(source.replace("$", "0"), [Keyword { function: "tr", id: 2 }])
  expect warnings == []
  expect Map.of_pairs(messages.map((key, message) => (key.id, message.notes))) == expected
}

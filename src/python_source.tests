fn calls_in(source: [u8]) -> List<Call> { PythonSource.scan(source, ["_"], "Translators:").calls }

fn arguments_in(source: [u8]) -> List<Text?> { calls_in(source).flat_map(call => call.arguments) }

test "calls are found wherever they are, in the order of the source" {
  source = """
    @route(_("a"))
    def f(x=self.i18n._("b")):
        "_('in a string')"  # _("in a comment")
        return f"\{_('c')}" if other("no") else [_("d") for _ in x]
    """
  expect arguments_in(source) == ["a", "b", "c", "d"]
}

test "a call has its first and last lines, however lines end" {
  source = ["", "_(", "  'a'", ")"].join(each("\n", "\r\n", "\r"))
  expect calls_in(source)
    == [Call { function: "_", line: 2, end_line: 4, own_lines: [2, 3], arguments: ["a"] }]
}

test "only literal text is taken" {
  expect arguments_in(`_("a" 'b', "c" + "d" + "e", r"\n", "\N{BULLET}\d")`)
    == ["ab", "cde", `\n`, `•\d`]
  expect arguments_in(`_(x, f"{x}", "%s" % x, "a" + x, b"a", 1, "\ud800")`)
    == List<Text?>.filled(7, none)
  expect arguments_in(`_("a", *rest, "b", key="c")`) == ["a"]
}

test "a file is read in the encoding that it declares" {
  expect arguments_in(concat(["# coding: latin-1\n_('", [0xe9], "')"])) == ["é"]
  expect arguments_in("\u{feff}_('é')") == ["é"]
}

test "an encoding is only declared on the first two lines, however lines end" {
  source = ["# A script", "open(name, encoding=latin1)", "_('é')"].join(each("\n", "\r\n", "\r"))
  expect arguments_in(source) == ["é"]
}

test "the lines that declare an encoding may use it" {
  expect arguments_in(concat(["# coding: latin-1, by Zo", [0xe9], "\n_('", [0xe9], "')"])) == ["é"]
}

test "a comment may have bytes that aren't UTF-8, as it may in a module that's imported" {
  scan = PythonSource.scan(concat(["_('a')  # Note: Zo", [0xe9]]), ["_"], "Note:")
  expect scan.calls.size == 1 and scan.notes.map(note => note.lines) == [["Note: Zo\u{fffd}"]]
}

test "what Python can't parse is refused" {
  expect calls_in("x = 1\nprint 'a'") fails InvalidSource { line: 2, .. }
  expect calls_in(concat(["\n\n\n_('", [0xe9], "')"])) fails InvalidSource { .. }
  expect calls_in(each("# coding: nonsense", "# coding: hex", "\u{0}")) fails InvalidSource { .. }
}

test "a file that's nested too deeply is refused" {
  expect calls_in(each("-", "x+", "(", "x.").repeat(100_000) + "x") fails InvalidSource { .. }
}

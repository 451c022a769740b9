// Asks Python's own parser what's in a source file, without running it. python_source.py answers
// the port. What the calls mean is decided in extraction.stet.

pub data Call {
  function: Text,  // the last part of its name, so gettext.ngettext is ngettext
  line: Int,       // where that name is
  end_line: Int,
  own_lines: List<Int>,    // those with its name, or an argument that's literal text
  arguments: List<Text?>,  // the positional ones, with none for any that isn't literal text
}

// A comment for translators, with those that continue it.
pub data Note {
  lines: List<Text>,
  line: Int,
  code_line: Int,      // the line that it's beside or above
  statement_end: Int,  // where that line's statement ends, leaving out any block below it
}

pub data Scan { calls: List<Call>, notes: List<Note> }  // in the order of the source

pub data InvalidSource { line: Int?, message: Text }

pub port PythonSource {
  // Finds the calls to functions that have these names, and the comments that begin with the tag.
  scan(source: [u8], functions: [Text], note_tag: Str) readonly -> Scan fails InvalidSource
}

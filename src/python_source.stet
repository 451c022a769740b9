// Asks Python's own parser what's in a source file, without running it. python_source.py answers
// the port. What the calls mean is decided in extraction.stet.

pub data Call {
  function: Text,  // the last part of its name, so gettext.ngettext is ngettext
  line: Int,
  end_line: Int,
  arguments: List<Text?>,  // the positional ones, with none for any that isn't literal text
}

pub data Scan { calls: List<Call> }  // in the order of the source

pub data InvalidSource { line: Int?, message: Text }

pub port PythonSource {
  // Finds the calls to functions that have these names.
  scan(source: [u8], functions: [Text]) readonly -> Scan fails InvalidSource
}

// What the tests in this folder share. Each runs the real main on a simulated machine.
import server/scenarios { CommandResult, read_file, run_command }
import ../main { with_files }

pub const header_entry = """
  msgid ""
  msgstr "Content-Type: text/plain; charset=UTF-8\\n"

  """

pub fn header_with(plural_forms: Str) -> Text {
  """
    msgid ""
    msgstr ""
    "Content-Type: text/plain; charset=UTF-8\\n"
    "Plural-Forms: {plural_forms}\\n"

    """
}

pub const french_header = header_with("nplurals=2; plural=n>1;")

pub const polish_header = header_with("nplurals=3; plural=n==1?0:n<5?1:2;")

// Returns source that has a line for each noun, with a message like "%d page" / "%d pages".
pub fn counting(nouns: [Str]) -> Text {
  nouns.map(noun => "ngettext(\"%d {noun}\", \"%d {noun}s\", n)\n").join("")
}

// Returns the entry for such a message, below a blank line and the comments in `above`.
pub fn counted(noun: Str, forms: [Str], above: Str = "", mark: Str = "") -> Text {
  var entry = "\n{above}{mark}msgid \"%d {noun}\"\n{mark}msgid_plural \"%d {noun}s\"\n"
  for index, form in forms { entry.add("{mark}msgstr[{index}] \"{form}\"\n") }
  entry
}

// Runs a scene with this source in app/m.py, and these entries below the header of fr.po.
pub fn with_french(source: Str, entries: Str, scene: fn()) {
  with_files([("app/m.py", source), ("fr.po", french_header + entries)], scene)
}

// Runs a command, which has to print this report. So does a dry run before it, which saves nothing.
// A second run has to list just the same doubts, and change no byte.
pub fn expect_report(command: Str, report: Str, stderr: Str = "") {
  before = catalogs_named_in(command)
  expected = CommandResult { stdout: "{report}\n", stderr }
  expect run_command("--dry-run {command}") == expected
  expect catalogs_named_in(command) == before

  expect run_command(command) == expected
  saved = catalogs_named_in(command)

  expect run_command(command) == CommandResult { stdout: only_doubts(report), stderr }
  expect catalogs_named_in(command) == saved
}

pub fn read_catalog(name: Str) -> Text { read_file(name) else panic("there's no such catalog") }

fn catalogs_named_in(command: Str) -> List<Text> {
  command.words().filter(word => word.ends_with(".po")).map(name => read_catalog(name))
}

// Returns a report with no items but the doubtful ones, and with 0 for every other total.
fn only_doubts(report: Str) -> Text {
  var kept = ""
  for line in report.lines() {
    if line.starts_with("  doubtful") { kept.add("{line}\n") }
    if line.starts_with("  ") { continue }

    (name, some(totals)) = line.cut_text(": ") else panic("totals follow a catalog's name")
    doubtful = totals.split_text(", ").list()[1]
    pruned = if totals.ends_with(" pruned") { ", 0 pruned" } else { "" }
    kept.add("{name}: 0 new, {doubtful}, 0 retired, 0 restored{pruned}\n")
  }

  kept
}

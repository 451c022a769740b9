// msgupdate [OPTIONS] SOURCE CATALOG...
//
// Extracts the messages from the Python files below SOURCE, and merges them into each catalog.
import cli
import io
import printf
import system
import ./catalog { Messages }
import ./extraction { Extraction }
import ./header
import ./keywords { OwnKeywords }
import ./po_reader
import ./python_source { InvalidSource }
import ./source_tree
import ./update { Update }

// Only `save` changes a file, so the claims on `run` cover every write.
claim never uses files except [files.read, save]
claim never uses save except [run]

// Merges the messages in a folder of Python source into gettext catalogs.
data Options {
  source: cli.File,                 // the folder to search for .py files
  catalogs: CatalogFiles,           // the .po files to update
  keywords: OwnKeywords,            // another translation function, as in tr or tr:1c,2,3
  note_tag: Text = "Translators:",  // what a comment for translators begins with
  exclusions: List<Text>,           // source to leave out, as in a .gitignore file
  prune: Bool,                      // drop the retired entries that have been replaced
  dry_run: Bool,                    // list the changes without saving them
}

type CatalogFiles = List<cli.File> where it.size > 0

Options is cli.Cli {
  source as "SOURCE",
  catalogs as "CATALOG",
  keywords as "-k --keyword SPEC",
  note_tag as "--note-tag TAG",
  exclusions as "-x --exclude PATTERN",
  dry_run as "-n --dry-run"
}

// What's wrong with a file, for the user.
data Failure { message: Text }

// A catalog as it was read, and what it should become.
type Plan { file: cli.File, contents: List<u8>, prunes: Bool, update: Update }
  claim if @update.new_file is some(text) { update.may_replace(@contents, text, @prunes) }

fn print_problem(message: Str) { Log.line("msgupdate: {system.unquoted_line(message)}") }

// A file that's skipped would have its messages retired, so one that can't be read stops the run.
fn read_messages(options: Options) -> Messages {
  folder = options.source.text().trim_suffix("/")
  tree = source_tree.find(options.source.path(), options.exclusions)
  for link in tree.links {
    print_problem("{folder}/{link.name}: warning: skipped a symbolic link")
  }

  if tree.files.is_empty() {
    fail Failure { message: "{options.source.text()}: there are no .py files" }
  }

  var extraction = Extraction.new(options.keywords, options.note_tag)
  for file in tree.files {
    name = "{folder}/{file.name}"
    warnings = extraction.add_file(file.name, io.read(file.path)) catch InvalidSource(e) {
      place = if e.line is some(line) { "{name}:{line}" } else { name }
      fail Failure { message: "{place}: {e.message}" }
    }

    for warning in warnings {
      print_problem("{name}:{warning.line}: warning: {warning.problem.message}")
    }
  }

  extraction.messages
}

fn plan_catalog(file: cli.File, messages: Messages, prunes: Bool) -> Plan {
  claim if succeeds {
    result.file.path() == file.path()
      and result.prunes == prunes
      and result.update == update.plan(result.contents, messages, prunes)
  }

  name = file.text()

  // An empty __init__.py is a valid catalog too, and a shell pattern could name one by mistake.
  if not name.ends_with(".po") {
    fail Failure { message: "{name}: a catalog's name ends with .po" }
  }

  contents = io.read(file.path())
  planned = update.plan(contents, messages, prunes) catch e {
    fail match e {
      po_reader.Malformed { line, problem } => Failure {
        message: "{name}:{line}: {problem.message}",
      }
      header.Problem(problem) => Failure { message: "{name}: {problem.message}" }
    }
  }

  Plan { file, contents, prunes, update: planned }
}

fn plan_catalogs(options: Options) -> List<Plan> {
  claim if succeeds {
    every plan in result { plan.prunes == options.prune }
  }

  messages = read_messages(options)
  var plans = List<Plan>()
  for file in options.catalogs {
    // Projects often link one language's name to another's catalog.
    if plans.any(plan => is_same_catalog(plan.file.path(), file.path())) { continue }
    plans.push(plan_catalog(file, messages, options.prune))
  }

  plans
}

// A hard link counts as another catalog, since a save only replaces the file under one name.
fn is_same_catalog(first: Path, second: Path) -> Bool {
  io.is_same_file(first, second) and io.real_path(first) == io.real_path(second)
}

// A catalog that's up to date isn't replaced. It's still synced, in case the run that wrote it was
// interrupted.
fn save(plan: Plan) {
  claim never uses files except [io.update]
  claim before io.update(path, _, _, _) { path == plan.file.path() }

  io.update(plan.file.path(), current => {
    claim if succeeds {
      current is some(was) and (result == was or update.may_replace(was, result, plan.prunes))
    }

    claim if succeeds { result == plan.replacement(current) }

    plan.replacement(current) else fail io.error(plan.file.path(), :changed)
  })
}

// Returns none if a translator has saved the catalog since it was read.
fn Plan.replacement(self, current: [u8]?) -> List<u8>? {
  claim (result is not none) == (current == @contents)
  claim if result is some(saved) { saved == (@update.new_file?.bytes else @contents) }

  if current != @contents { return none }
  if @update.new_file is some(text) { copy text.bytes } else { copy @contents }
}

// Returns the exit code.
fn run(options: Options) -> u8 {
  claim if options.dry_run { save never called }
  claim before save(_) { plan_catalogs returned _ }
  claim before save(plan) { plan.prunes == options.prune }

  // A failure is never hidden by an exit code of 0.
  claim if result == 0 { plan_catalogs returned _ and save never failed }

  plans = plan_catalogs(options) catch e {
    print_problem(match e {
      Failure { message } => message
      io.Error(error) => error.unquoted()
    })

    return 1
  }

  // Nothing is printed until the end, so that a closed pipe can't stop the saves partway.
  var exit_code: u8 = 0, reports = ""
  for plan in plans {
    if not options.dry_run {
      save(plan) catch e {
        print_problem("couldn't save {e.unquoted()}")
        exit_code = 3
        continue
      }
    }

    reports.add("{printf.replace_control_chars(plan.file.text())}: {plan.update.report}")
  }

  io.write_stdout(reports) catch e { return io.report(3, "msgupdate: the report was lost: {e}") }

  exit_code
}

fn main() -> u8 {
  claim every run(_) returned exit_code { result == exit_code }

  options = cli.read<Options>("msgupdate") catch e { return cli.report(e) }
  run(options)
}

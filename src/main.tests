// The command line, and what stops a run. These tests run the real main on a simulated machine, and
// so do those in end_to_end/, which has a file for each other subject.
import file_details
import system { FakeDisk, FakeEnv }
import server/scenarios { CommandResult, read_file, run_command, write_file }
import ./end_to_end/project { french, updated_french, with_project }

// Runs a scene on a machine that has the program and these files.
pub fn with_files(files: [(Str, [u8])], scene: fn()) {
  scenarios.run(main, autostart: false, files: files, scene)
}

test "a catalog is updated, and a second run leaves it as it is" with scenarios {
  with_project(() => {
    for command in ["app fr.po", "app fr.po", "./app/ fr.po"] {
      expect run_command(command).exit_code == 0 and read_file("fr.po") == updated_french
    }
  })
}

test "each catalog gets its own report" with scenarios {
  with_project(() => {
    write_file("de.po", "msgid \"Quit!\"\nmsgstr \"Beenden\"")
    stdout = """
      fr.po: 1 new, 0 doubtful, 1 retired, 0 restored
        new       "Quit"
        retired   "Print"
      de.po: 1 new, 1 doubtful, 1 retired, 0 restored
        new       "Open"
        doubtful  "Quit" (was "Quit!")
        retired   "Quit!"

      """
    expect run_command("app fr.po de.po") == CommandResult { stdout }
  })
}

test "a dry run lists the same changes, and saves nothing" with scenarios {
  with_project(() => {
    dry_run = run_command("--dry-run app fr.po")
    expect read_file("fr.po") == french
    expect dry_run == run_command("app fr.po")
  })
}

test "a warning doesn't stop the run" with scenarios {
  with_project(() => {
    write_file("app/x.py", "_(name)")
    result = run_command("app fr.po")
    expect result.stderr
      == "msgupdate: app/x.py:1: warning: skipped a call whose message isn't literal text\n"
    expect result.exit_code == 0 and read_file("fr.po") == updated_french
  })
}

test "a file that's excluded isn't parsed" with scenarios {
  with_project(() => {
    write_file("app/old/a.py", "print 'Python 2'")
    expect run_command("app fr.po --exclude old").exit_code == 0
      and read_file("fr.po") == updated_french
  })
}

test "a wrong command line is refused" with scenarios {
  with_project(() => {
    expect run_command(each("app", "app fr.po -k tr:0")).exit_code == 2
  })
}

test "two different keywords for one function are refused, since only one could be used"
    with scenarios {
  with_project(() => {
    write_file("app/x.py", "tr('file', 'files', n)")
    expect run_command("app fr.po -k tr:1,2 -k tr").exit_code == 2 and read_file("fr.po") == french
    expect run_command("app fr.po -k tr:1 -k tr").exit_code == 0
  })
}

table Mistake | command: Str         | message: Str {
  no_source   | "ap fr.po"           | "ap: no such file or folder"
  no_python   | "docs fr.po"         | "docs: there are no .py files"
  bad_python  | "bad fr.po"          | "bad/b.py:2: invalid syntax"
  no_catalog  | "app fr.po de.po"    | "de.po: no such file or folder"
  not_catalog | "app fr.po bad/a.py" | "bad/a.py: a catalog's name ends with .po"
  bad_catalog | "app fr.po bad.po"   | "bad.po:1: this string has no keyword before it"
  bad_header  | "app fr.po pl.po"    | "pl.po: the header's Plural-Forms needs an nplurals from 1 to 255"
}

test "a mistake stops the run before anything is written" with scenarios {
  mistake = each(Mistake.all)
  with_project(() => {
    write_file("docs/index.txt", "")
    write_file("bad/a.py", "")
    write_file("bad/b.py", "\nx = = 1")
    write_file("bad.po", `"a"`)
    write_file("pl.po", "msgid \"\"\nmsgstr \"Plural-Forms: nplurals=0\"")
    expect run_command(mistake.command)
      == CommandResult { exit_code: 1, stderr: "msgupdate: {mistake.message}\n" }
    expect read_file("fr.po") == french
  })
}

test "source that can't be read stops the run, so that its messages aren't retired"
    with Env = FakeEnv.new(), Fs, Disk, FileInfo, FileControl = FakeDisk.new() {
  Env.arguments = ["app", "fr.po"]
  Fs.files["app/a.py"] = copy "_('Open')".bytes
  Fs.files["app/ui/b.py"] = copy "_('Print')".bytes
  io.save("fr.po", french)
  file_details.chmod(if each(true, false) { "app/ui" } else { "app/ui/b.py" }, 0)

  options = cli.read<Options>("msgupdate")
  expect plan_catalogs(options) fails io.Error { reason: :denied, .. }
  expect run(options) == 1 and io.read_text("fr.po") == french
}

test "a translator's save during a run isn't overwritten"
    with Env = FakeEnv.new(), Fs, Disk, FileInfo, FileControl = FakeDisk.new() {
  Env.arguments = ["app", "fr.po"]
  Fs.files["app/a.py"] = copy "_('Quit')".bytes
  Fs.files["fr.po"] = []
  plans = plan_catalogs(cli.read<Options>("msgupdate"))

  io.save("fr.po", french)
  expect save(plans[0]) fails io.Error { reason: :changed, .. }
  expect io.read_text("fr.po") == french
}

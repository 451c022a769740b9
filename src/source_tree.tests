import file_details
import system { FakeDisk }

fn project() -> FakeDisk {
  var disk = FakeDisk.new()
  for name in [
    "z.py", "a.py", "a.txt", "b.py/c.py", "tests/t.py", ".hidden/h.py", "env/site-packages/p.py",
  ] {
    disk.files["app/{name}"] = []
  }

  disk
}

with Fs, Disk, FileInfo, FileControl = project()

fn files_except(exclusions: [Text]) -> List<Text> {
  find("app", exclusions).files.map(file => file.name)
}

test "hidden folders and installed packages are left out" {
  expect files_except([]) == ["a.py", "b.py/c.py", "tests/t.py", "z.py"]
}

test "patterns leave out more, or put a default back" {
  expect files_except(["tests/", "/[az].py", "!.hidden"]) == [".hidden/h.py", "b.py/c.py"]
}

test "links are listed and not followed" {
  file_details.make_symlink("tests", "app/more")
  expect find("app", []).links.map(link => link.name) == ["more"]
  expect not files_except([]).has("more/t.py")
  expect find("app", ["more/"]).links.is_empty()
}

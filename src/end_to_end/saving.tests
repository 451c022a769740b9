// Saving the catalogs, even when a disk fails or two runs overlap.
import server/scenarios {
  check_all_or_nothing, check_concurrent, main_host, read_file, run_command, write_file,
}
import ./helpers { header_entry }
import ./project { updated_french, with_project }

test "a catalog that's up to date keeps its translator's layout" with scenarios {
  with_project(() => {
    wrapped = updated_french.replace(`"Ouvrir"`, "\"Ouv\"\n\"rir\"").replace("\n", "\r\n")
    write_file("fr.po", wrapped)
    expect run_command("app fr.po").exit_code == 0 and read_file("fr.po") == wrapped
  })
}

test "an empty file starts a new language, and a catalog may be named twice" with scenarios {
  with_project(() => {
    write_file("de.po", "")
    expect run_command("next de.po ./de.po").exit_code == 0
    expect read_file("de.po") == "{header_entry}\n#: main.py:1\nmsgid \"Print\"\nmsgstr \"\"\n"
  })
}

test "a catalog that can't be saved isn't reported, and the others are still saved" with scenarios {
  with_project(() => {
    write_file("de.po", "")
    main_host().edit_disk(disk => { disk.failing_changes = [0] })
    result = run_command("app de.po fr.po")
    expect result.exit_code == 3 and result.stderr.starts_with("msgupdate: couldn't save de.po: ")
    expect result.stdout.starts_with("fr.po: ") and not result.stdout.contains("de.po")
    expect read_file("de.po") == "" and read_file("fr.po") == updated_french
  })
}

test "whatever fails, a catalog is the old one or the new one" with scenarios {
  with_project(() => check_all_or_nothing("app fr.po"))
}

test "whatever fails, a catalog is merged and pruned or else left as it was" with scenarios {
  with_project(() => {
    write_file("reworded/main.py", "_('Open…')")
    expect run_command("--prune -n reworded fr.po").stdout.contains(", 1 pruned")
    check_all_or_nothing("--prune reworded fr.po")
  })
}

test "two runs at once act as if one ran after the other" with scenarios {
  with_project(() => check_concurrent("app fr.po", "next fr.po", busy: ["changed"]))
}

test "a run that prunes and another at once act as if one ran after the other" with scenarios {
  with_project(() => {
    write_file("reworded/main.py", "_('Open…')")
    check_concurrent("--prune reworded fr.po", "app fr.po", busy: ["changed"])
  })
}

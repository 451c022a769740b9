// Finds a project's Python files.
import glob
import io { WalkEntry }

// Both lists are sorted by name, so a catalog's order doesn't depend on the disk's.
pub data SourceTree { files: List<WalkEntry>, links: List<WalkEntry> }

// These hold tools' files and other people's code, whose messages aren't the team's to translate.
const default_exclusions: List<Text> = [".*", "site-packages/"]

// Each exclusion is a pattern as in a .gitignore file.
pub fn find(folder: Path, exclusions: [Text]) -> SourceTree {
  rules = glob.parse_gitignore((default_exclusions + exclusions).join("\n"))
  entries = io
    .walk(folder, below => not rules.ignores(below, true))
    .filter(entry => not rules.ignores(entry.name, entry.stat.kind is :folder | :link))
  SourceTree {
    files: entries.filter(entry => entry.stat.kind is :file and entry.name.ends_with(".py")),
    links: entries.filter(entry => entry.stat.kind is :link),
  }
}

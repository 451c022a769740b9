# Notes

## Open questions about the spec
None.

## Rules that must always hold
1. No translation is ever lost, even when its message is retired or stops having a plural.
2. A translation that was made for other wording is always marked for review, and only a person takes that mark off.
3. Running again on unchanged source leaves every catalog byte for byte as it is.
4. Every message in the source is in every catalog, and every other entry is retired.
5. A mistake in the source or in a catalog stops the run before anything is written.
6. A catalog is never left half written.
7. Where the header gives Plural-Forms, every plural entry in use has that many forms after a run, or has more and is marked for review.
8. Fitting an entry to the header never loses or moves a form that has text.
9. After a run, every entry in use with a faulty form is marked for review.
10. Renaming changes only placeholders' names, in a copy that's marked for review. The predecessor keeps its translation exactly.
11. Without `--prune`, no retired entry that anyone worked on is dropped. With it, only replaced ones are.
12. Pruning changes nothing in an entry in use, not even its mark or its `#|`.
13. After a run, every entry in use that's only partly translated is marked for review.
14. A run loses no field of the header but the Content-Type that it replaces.

## Other rules
**Source**
- The source is parsed by the Python that the program was built with, so newer syntax is refused. It's never run.
- A function is known by the last part of its name, so `self._(…)` counts. An import under another name needs `--keyword`.
- A function has one set of positions. `--keyword` replaces a known function's, and two that differ for one function are refused.
- A message, its plural and its context have to be positional string literals, or sums of them. Any other call is skipped with a warning, and so is an empty message with no context, or one with `\0` or `\4` in it.
- A message that's used both with and without a plural has one entry, with the plural. Of two different plurals the first is used, with a warning.
- A note begins with the tag, after its `#` and in any case, and goes on through the comments directly below it in the same column. It's for the calls on the line of code that it's beside or above, or else on that statement's next line that has any. A line's calls are those with their name or their text on it, or else those whose parentheses it's in. A note that's for no call gets a warning.
- Symbolic links below the source folder are skipped with a warning, so messages that are only behind one are retired.
- `--exclude` patterns are relative to the source folder, with no `./`.
- A source folder with no .py files is refused, since it would retire everything.

**Pairing**
- Only a message with no entry is paired, and only with a translated entry whose message isn't in the source. One entry may be the predecessor of several messages.
- Wordings are compared by their singular text, ignoring case, and are paired if at least 70% of their characters match, in order. The closest wins. A tie goes to the same context, then exactly the same text, then a reviewed entry, then one that was still in use, and then the first.
- Two texts are a 100% match if they're the same, ignoring case, once the names are left out of their placeholders. That's done in each style that a text is valid in, whatever its entry's flags say. A name's parentheses go with it, so "Hi %s" is a 100% match for "Hi %(username)s".
- The predecessor stays, retired, until it's pruned. Its comments and flags are copied with its translation.
- A change of context or plural counts as different wording.
- `#|` shows the wording that the translation was made for, even after several rewordings with no review.

**Placeholders**
- Every entry in use, even a blank one, has `python-format` and `python-brace-format` just if it has those styles, or keeps one for a style that it's invalid in, as README.md says. Stale ones go, and missing ones are added last, in that order. That alone neither marks nor lists an entry.
- Marking an entry for a faulty form, or for a blank one beside text, adds no `#|`, and removes an old one if it's the only reason for the mark.
- Renaming compares the names that are written in the text and plural of the predecessor itself, and not in its `#|`. `{}` has no name written, so it's never renamed. Each style that both messages have is taken by itself, and a form that's invalid in it isn't renamed in it.
- An entry whose own plural changed isn't renamed, since no copy would remain.
- A retired entry isn't flagged, checked or renamed, and nor is a `# Unused plural form:`, even one that this run makes. A form beyond the header's number is treated like any other.

**Pruning**
- A replaced entry only goes if each of its forms with text, unused plural forms included, is in an entry in use that names it. The text has to be exactly the same, but may be any form or unused form of any such entry.
- Pruning goes by the `#|` lines that the merge leaves. So one that's removed by a new mark for a misfit, or for a faulty or blank form, doesn't count, and nor does one on the header.
- An entry with no translation and no comment is dropped by the merge, so it's never listed as pruned.

**Catalogs**
- A catalog is a gettext PO file. Its name ends with .po, and it's in UTF-8. One with two entries for a message is refused, even if one is retired, as msgfmt refuses it. So is one with a CR inside a comment, which could hide entries, or a backslash in a flag, which could hide `fuzzy`.
- Each keyword and each comment needs a line of its own, and a string can't go on to the next line by a backslash, though gettext allows those.
- A catalog with a NUL in any context, message, plural or translation is refused with the NUL's line, however it's spelled. That includes the header, retired entries and the wording after `#|`. A NUL in any other comment is kept, even in an unused plural form.
- The header gets no dates, and is only changed to declare UTF-8 where it said ASCII or nothing. That replaces or adds its Content-Type line. A header is refused if another line would overrule that one, for gettext or for Python, or if the line to be replaced has a second `:`, since a `\n` may be missing.
- Where the header gives Plural-Forms, a plural entry in use with another number of forms is fitted to it, even if it's restored or carried. Blank forms are added at its end, or removed from there down to that number. Retired entries aren't fitted.
- A fitted entry is marked for review if any form has text, so one with text beyond the header's number is marked on every run. Fitting adds no `#|`, and removes an old one if it's the only reason for the mark. A blank entry is neither marked nor listed for it.
- Of two Plural-Forms lines the first counts, as it does for gettext. With none, nothing is fitted. A new plural entry gets two forms, and a carried one at least two.
- Entries follow the source, by file name and then line. Retired ones come last, without notes or references. One with no translation and no comment is dropped.
- A message that loses its plural keeps its other forms in `# Unused plural form:` comments, until a translator deletes them. One that gains a plural gets blank forms, and any such comments stay, for a translator to copy from.
- References give the line of the function's name. They're relative to the source folder, with `%20` for a space. Flags other than those of the two styles are kept, but never added. As in gettext, flags may follow `#!` as well as `#,`, and one counts with a space beside it as well as a comma.
- A catalog with nothing to change isn't rewritten. Any other is written with LF line ends, and long lines aren't wrapped. A comment that ends with a backslash gets a space after it, or gettext would join it to the next line.
- A catalog that's named twice, or through a symbolic link, is updated once. Hard links are updated one by one, which parts them.
- Each catalog is saved by itself. If one can't be, or someone changed it during the run, the others are still saved, and running again finishes the work.
- There's no lock against a translator's editor, so a save in the instant before the catalog is replaced can be lost.

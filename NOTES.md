# Notes

## Open questions about the spec
None.

## Rules that must always hold
1. No translation is ever lost, even when its message is retired or stops having a plural. Fitting an entry to the header never removes or moves a form that has text.
2. A translation that was made for other wording, which is another text, context or plural, is always marked for review. Only a person takes that mark off.
3. After a run, every entry in use is marked for review if it has a faulty form, is only partly translated, or has more forms than the header's Plural-Forms gives. No plural entry in use has fewer than that.
4. Running again on unchanged source leaves every catalog byte for byte as it is.
5. Every message in the source is in every catalog, and every other entry is retired.
6. Renaming changes only placeholders' names, in a copy that's marked for review. The predecessor keeps its translation exactly.
7. A retired entry that anyone worked on is only dropped by `--prune`, and only if it's been replaced. Pruning changes nothing in an entry in use, not even its mark or its `#|`.
8. A run loses no field of the header but the Content-Type that it replaces.
9. A mistake in the source or in a catalog stops the run before anything is written.
10. A catalog is never left half written.

## Other rules
**Source**
- The source is parsed by the Python that the program was built with, so newer syntax is refused. It's never run.
- A function is known by the last part of its name, so `self._(…)` counts. An import under another name needs `--keyword`.
- A function has one set of positions. `--keyword` replaces a known function's, and two that differ for one function are refused.
- A message, its plural and its context only count as literal if they're positional string literals, or sums of them.
- A message that's used both with and without a plural has one entry, with the plural. Of two different plurals the first is used, with a warning.
- A note begins with the tag, after its `#` and in any case, and goes on through the comments directly below it in the same column. It's for the calls on the line of code that it's beside or above, or else on that statement's next line that has any. A line's calls are those with their name or their text on it, or else those whose parentheses it's in. A note that's for no call gets a warning.
- Symbolic links below the source folder are skipped with a warning, so messages that are only behind one are retired.
- A source folder with no .py files is refused, since it would retire everything.

**Pairing**
- Only a message with no entry is paired, and only with a translated entry whose message isn't in the source. One entry may be the predecessor of several messages. Its comments and flags are copied with its translation.
- Wordings are compared by their singular text, ignoring case, and are paired if at least 70% of their characters match, in order. The closest wins. A tie goes to the same context, then exactly the same text, then a reviewed entry, then one that was still in use, and then the first.
- Two texts are a 100% match if they're the same, ignoring case, once the names are left out of their placeholders. That's done in each style that a text is valid in, whatever its entry's flags say. A name's parentheses go with it, so "Hi %s" is a 100% match for "Hi %(username)s".

**Marks and flags**
- Marking an entry for its forms, whether they're faulty, partly blank or the wrong number, adds no `#|`. If the entry wasn't marked already, it loses any `#|` that it had, before pruning looks at it.
- Even a blank entry in use gets the flags of its styles. Missing ones are added last, `python-format` first, and no other flag but `fuzzy` is ever added. A change to those two flags neither marks nor lists an entry.
- As in gettext, flags may follow `#!` as well as `#,`, and one counts with a space beside it as well as a comma.

**Plural forms**
- Where the header gives Plural-Forms, every plural entry in use is fitted to it, even if it's restored, carried or blank. Blank forms are added at its end, or removed from there down to that number. A blank entry isn't listed for it.
- Of two Plural-Forms lines the first counts, as it does for gettext. With none, nothing is fitted. A new plural entry gets two forms, and a carried one at least two.
- A message that loses its plural keeps its other forms in `# Unused plural form:` comments, until a translator deletes them. One that gains a plural gets blank forms, and a translator has to copy from those comments.

**Placeholders**
- A form beyond the header's number is checked and renamed like any other. An unused plural form is neither, even one that this run makes.
- Renaming compares the names that are written in the text and plural of the predecessor itself, and not in its `#|`. `{}` has no name written, so it's never renamed. Both messages have to have the style, and a form that's invalid in it isn't renamed in it.

**Pruning**
- A replaced entry's text includes its unused plural forms. Each form's copy has to be exactly the same, but may be any form or unused form of any entry in use that names it.
- A `#|` on the header replaces nothing.

**Catalogs**
- A catalog is a gettext PO file. Its name ends with .po, and it's in UTF-8. One with two entries for a message is refused, even if one is retired, as msgfmt refuses it. So is one with a CR inside a comment, which could hide entries, or a backslash in a flag, which could hide `fuzzy`.
- Each keyword and each comment needs a line of its own, and a string can't go on to the next line by a backslash, though gettext allows those.
- A NUL in a string is refused with its line, however it's spelled. It's allowed in any comment but `#|`, even in an unused plural form.
- The header gets no dates, and is only changed to declare UTF-8 where it said ASCII or nothing. That replaces or adds its Content-Type line. A header is refused if another line would overrule that one, for gettext or for Python, or if the line to be replaced has a second `:`, since a `\n` may be missing.
- Entries follow the source, by file name and then line. Retired ones come last, without notes or references. One with no translation and no comment is dropped by the merge, so it's never listed as pruned.
- References give the line of the function's name. They're relative to the source folder, with `%20` for a space.
- A catalog with nothing to change isn't rewritten. Any other is written with LF line ends, and long lines aren't wrapped. A comment that ends with a backslash gets a space after it, or gettext would join it to the next line.
- A catalog that's named twice, or through a symbolic link, is updated once. Hard links are updated one by one, which parts them.
- Each catalog is saved by itself. If one can't be, or someone changed it during the run, the others are still saved, and running again finishes the work.

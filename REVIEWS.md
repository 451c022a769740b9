# Reviews

## 2027-01-07, of commit 3129a17
One minor bug, which needs a malformed header. No run lost a translation, or left a carried one unmarked.

### Bug: a run can silently delete the header's Plural-Forms
**Input.** app/m.py has `ngettext("%d file", "%d files", n)`. In this hand-written pl.po, Content-Type has no charset, and its `\n` was forgotten:

    msgid ""
    msgstr ""
    "Content-Type: text/plain"
    "Plural-Forms: nplurals=3; plural=n==1?0:n<5?1:2;\n"

    msgid "%d file"
    msgid_plural "%d files"
    msgstr[0] "%d plik"
    msgstr[1] "%d pliki"
    msgstr[2] "%d plikow"

Run `msgupdate app pl.po`.

**Right answer.** Keep the plural rule, or refuse the catalog, as it does when that line has `; charset=UTF-8`. NOTES.md says that the header is only changed to declare UTF-8. Python's gettext can't load this catalog, but msgfmt compiles it with a warning, and GNU's `ngettext` heeds the rule: it gives "%d plikow" for 7.

**What it did.** It exited with 0, gave no warning, and reported `0 new, 0 doubtful, 0 retired, 0 restored`. The whole header is now `Content-Type: text/plain; charset=UTF-8\n`. The catalog compiles with no warning, and both GNU and Python give the wrong form for 7, "%d pliki".

### For the owner to decide
README.md or NOTES.md allows each of these, but they could hurt a user.
1. **A run can take away a check that the catalog had.** Take `#, python-format`, `msgid "%(n)ld files"` and `msgstr "%(x)ld f"`. `msgfmt -c` refuses that entry. The run removes the flag, and neither marks nor lists the entry, so now nothing catches it. The same goes for `%(größe)s`.
2. **Translations that crash the application pass unmarked.** Python raised an error for `{n:nonsense}` in place of `{n}`, `%5-d` for `%d`, and `{taille}` for `{größe}`. A blank `msgstr[1]` beside a translated `msgstr[0]` passes too. It's shown as "", and `% n` then raises TypeError.
3. **`--prune` keeps entries that the ticket drops,** which is NOTES.md's open question. An ordinary review is enough. If the carried "Enregistrer" is corrected to "Enregistrer le fichier", the predecessor stays for good, and the report just says `0 pruned`.
4. **Retired entries pile up even with `--prune` on every run,** if a message is reworded again before its review. "Save file", "Save the file", "Save the files" and "Save all the files" leave the middle two, which no `#|` names.
5. **`--prune` acts on a pairing that nobody has reviewed.** When "Enable backups" goes and "Disable backups" comes, the first is pruned at once. Correcting the copy then overwrites the only translation of "Enable backups". A comment that was added to a predecessor after it was carried is lost with it too.
6. **Rewording everything is slow.** Adding a word to each of 20,000 messages took 55 s for one language and 110 s for two, where README.md says about 30 s for each. msgmerge took 7 s on one core. Replacing them all took 74 s, though there msgmerge took 6 minutes.
7. **A mistaken `--exclude` gets no warning.** `-x ./t` and `-x app/t` leave nothing out, so those files' messages go into every catalog.

### What else was tried, with nothing found
- **Source:** Python's standard library (1,773 files, with every comment as a note), and its 17 files that don't compile. Calls in f-strings, deep nesting, a 100 MB string, 600 large files, 30,000 warnings, odd file names, exclusions, and modules named like Python's own in the working folder.
- **Catalogs:** about 1,750 generated ones with odd comments, flags, plurals and `#|` lines, with and without `--prune`. None panicked, a dry run gave the same report, a second run changed no byte, and msgcat read each result if it had read the original. Also a catalog cut short at every byte, and odd headers.
- **Saving:** symbolic and hard links, modes and owners, a 255-byte name, four runs at once, a translator's save at 40 moments of a run, and a full standard output.
- **Not tried:** a full disk, or files that the user may not read or write.

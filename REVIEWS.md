# Reviews

## 2027-01-07, of commit 3129a17
One minor bug, which needs a malformed header. No run lost a translation, or left a carried one unmarked.

### Bug: a run can silently delete the header's Plural-Forms
**Input.** app/m.py has `ngettext("%d file", "%d files", n)`. In this hand-written pl.po, Content-Type has no charset, and its `\n` was forgotten:

    msgid ""
    msgstr ""
    "Content-Type: text/plain"
    "Plural-Forms: nplurals=3; plural=n==1?0:n<5?1:2;\n"

    msgid "%d file"
    msgid_plural "%d files"
    msgstr[0] "%d plik"
    msgstr[1] "%d pliki"
    msgstr[2] "%d plikow"

Run `msgupdate app pl.po`.

**Right answer.** Keep the plural rule, or refuse the catalog, as it does when that line has `; charset=UTF-8`. NOTES.md says that the header is only changed to declare UTF-8. Python's gettext can't load this catalog, but msgfmt compiles it with a warning, and GNU's `ngettext` heeds the rule: it gives "%d plikow" for 7.

**What it did.** It exited with 0, gave no warning, and reported `0 new, 0 doubtful, 0 retired, 0 restored`. The whole header is now `Content-Type: text/plain; charset=UTF-8\n`. The catalog compiles with no warning, and both GNU and Python give the wrong form for 7, "%d pliki".

### For the owner to decide
README.md or NOTES.md allows each of these, but they could hurt a user.
1. **A run can take away a check that the catalog had.** Take `#, python-format`, `msgid "%(n)ld files"` and `msgstr "%(x)ld f"`. `msgfmt -c` refuses that entry. The run removes the flag, and neither marks nor lists the entry, so now nothing catches it. The same goes for `%(größe)s`.
2. **Translations that crash the application pass unmarked.** Python raised an error for `{n:nonsense}` in place of `{n}`, `%5-d` for `%d`, and `{taille}` for `{größe}`. A blank `msgstr[1]` beside a translated `msgstr[0]` passes too. It's shown as "", and `% n` then raises TypeError.
3. **`--prune` keeps entries that the ticket drops,** which is NOTES.md's open question. An ordinary review is enough. If the carried "Enregistrer" is corrected to "Enregistrer le fichier", the predecessor stays for good, and the report just says `0 pruned`.
4. **Retired entries pile up even with `--prune` on every run,** if a message is reworded again before its review. "Save file", "Save the file", "Save the files" and "Save all the files" leave the middle two, which no `#|` names.
5. **`--prune` acts on a pairing that nobody has reviewed.** When "Enable backups" goes and "Disable backups" comes, the first is pruned at once. Correcting the copy then overwrites the only translation of "Enable backups". A comment that was added to a predecessor after it was carried is lost with it too.
6. **Rewording everything is slow.** Adding a word to each of 20,000 messages took 55 s for one language and 110 s for two, where README.md says about 30 s for each. msgmerge took 7 s on one core. Replacing them all took 74 s, though there msgmerge took 6 minutes.
7. **A mistaken `--exclude` gets no warning.** `-x ./t` and `-x app/t` leave nothing out, so those files' messages go into every catalog.

### What else was tried, with nothing found
- **Source:** Python's standard library (1,773 files, with every comment as a note), and its 17 files that don't compile. Calls in f-strings, deep nesting, a 100 MB string, 600 large files, 30,000 warnings, odd file names, exclusions, and modules named like Python's own in the working folder.
- **Catalogs:** about 1,750 generated ones with odd comments, flags, plurals and `#|` lines, with and without `--prune`. None panicked, a dry run gave the same report, a second run changed no byte, and msgcat read each result if it had read the original. Also a catalog cut short at every byte, and odd headers.
- **Saving:** symbolic and hard links, modes and owners, a 255-byte name, four runs at once, a translator's save at 40 moments of a run, and a full standard output.
- **Not tried:** a full disk, or files that the user may not read or write.

## 2027-01-07, a second review, of commit f2299a5
One very minor bug, which stops the run and harms nothing. No run lost a translation, or left a carried one unmarked.

### Bug: a valid Python file can be refused if it has a note
**Input.** The file ends with a backslash, and then a line of just spaces with no line end:

    printf '# Translators: a button\nprint(_("Save")) \\\n    ' > app/m.py
    msgupdate app fr.po

**Right answer.** "Save" is found, with its note. Python runs this file, and the program accepts it too once `Translators:` is changed to `Note:`, or a line end is added.

**What it did.** It exited with 1, updated no catalog, and printed `msgupdate: app/m.py: ('EOF in multi-line statement', (3, 0))`.

A file that declares `# coding: idna` is also valid and refused, but no real project would have one.

### For the owner to decide
The tickets, README.md or NOTES.md allow each of these, or say nothing, but they could hurt a user.
1. **A rewording that takes two runs never gets its translation.** Say that one use of "Save file" becomes "Save the file", while another stays, or a stale copy is in build/lib/. The new message gets a blank entry. When the old wording goes, it's retired, and the blank entry isn't paired or listed again.
2. **Renaming can swap two placeholders' roles.** When "{1} invited {2}" becomes "{0} invited {1}", "{1} a invité {2}" is carried as "{1} a invité {0}", which says that the guest invited the host. "Move {a} to {b}" to "Move {b} to {c}" is reversed too. The copy is marked for review, but looks right, and isn't listed with `[placeholders]`.
3. **Messages that differ only in their names all get the first one's translation.** When "Delete {file}" and "Delete {user}" become "Delete {filename}" and "Delete {username}", the second gets "Supprimer le fichier {username}", marked for review. Its own predecessor is nearer, but both count as a full match.
4. **Long names count as wording, unless the rest is the same.** "Welcome {account.display_name}" is paired with "Delete {account.display_name}", which `--prune` then drops. Yet "Hi {username}!" isn't paired with "Hi {n}".
5. **An opt-out follows a translation to a message that needs the check.** "Sale: 50%off every order" has `no-python-format`, and becomes "Sale: %d%% off every order". The flag is copied, so a translation with no `%d` isn't listed with `[placeholders]`, and `msgfmt --check-format` won't check it either.
6. **A .pyw file, or a script with no ending, is skipped with no warning,** so its messages are retired. Only the help says that just .py files are read.
7. **Undoing a change leaves a reviewed translation doubtful.** Reword "Save file" with `--prune`, and then change it back. It's listed as `"Save file" (was "Save file")`, and isn't shown to users until it's reviewed again. The same happens without `--prune` if a plural is added and taken away.
8. **The program trips over its own Python.** With out/ in the project, `msgupdate . fr.po` exits with 1 at a Python 2 file below out/msgupdate.foreign/. `-x out/` gets round it.

### What else was tried, with nothing found
- **Real catalogs:** about 3,500 from installed programs, in many languages, with source made from their messages. Compiled again with their doubtful entries, each had the same translations, and a second run changed no byte. C's messages with `<PRIu64>` and the like were left out of that comparison. Three were refused, all for a broken Plural-Forms.
- **Failing disks and crashes:** a full disk, a denied access, an I/O error and a kill were injected in turn at each of a run's 221 file calls. Each catalog was always old or new, a run that exited with 0 had saved both, and the next run finished the work and left no stray file. Also closed standard streams, few file descriptors, ACLs, and odd or linked paths. Under `ulimit -f 8` it panics before it writes anything, and blames too many open files.
- **Source:** 20,000 valid files with odd layout, every codec that Python has an alias for, references in nested and multi-line f-strings, and 300 sets of exclusions compared with git's.
- **Pairing:** 944 choices compared with a plain model, with non-ASCII text, and sizes around 64 and 128 characters.
- **Size:** 20,000 files and 100 languages took 15 s and 450 MB. Long messages are slower than README.md's half second: rewording a tenth of 20,000 took 4 s at 200 characters each, and 24 s at 500, though msgmerge took longer on one core.

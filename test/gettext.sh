#!/bin/sh
# Checks the built program, $PROGRAM, against GNU gettext's tools and Python's gettext module.
set -eu
for tool in xgettext msgfmt msgcmp msgcat; do
  command -v "$tool" > /dev/null || { echo "$tool isn't installed" > "$SKIP_FILE"; exit 0; }
done

mkdir app
cat > app/main.py <<'END'
_("Open")
_("Save the file")
_("""Größe:
\t"%s" \\""")
pgettext("month", "May")
ngettext("file", "files", n)
_("page")
END
cat > pl.po <<'END'
msgid ""
msgstr "Plural-Forms: nplurals=3; plural=n==1 ? 0 : n<5 ? 1 : 2;\n"

msgid "Open"
msgstr "Otwórz"

msgid "Save file"
msgstr "Zapisz"

msgid "file"
msgid_plural "files"
msgstr[0] "plik"
msgstr[1] "pliki"
msgstr[2] "plików"

msgid "page"
msgid_plural "pages"
msgstr[0] "strona"
msgstr[1] "strony"
msgstr[2] "stron"
END
printf '\n# Not in C:\\ \nmsgid "Gone"\nmsgstr "Nie ma"\n' >> pl.po
"$PROGRAM" app pl.po > /dev/null

# It finds the messages that xgettext does, and no others.
xgettext --from-code=UTF-8 --keyword=pgettext:1c,2 -o app.pot app/main.py
msgcmp --use-fuzzy --use-untranslated pl.po app.pot 2> differences
test ! -s differences

# An application shows the reviewed translations, and not the doubtful or retired ones.
msgfmt -o pl.mo pl.po
python3 - <<'END'
import gettext
polish = gettext.GNUTranslations(open("pl.mo", "rb"))
assert polish.gettext("Open") == "Otwórz"
assert polish.ngettext("file", "files", 7) == "plików"
for message in ["Save the file", "Save file", "page"]:
    assert polish.gettext(message) == message
END

# When gettext lays the catalog out its own way, it's still up to date, and has lost nothing.
msgcat --width=20 -o wrapped.po pl.po
cp wrapped.po saved
"$PROGRAM" app wrapped.po > /dev/null
cmp saved wrapped.po
grep -q strony wrapped.po

# When the header gets another form, gettext's check refuses the entries until they're fitted to it.
sed 's/nplurals=3/nplurals=4/' pl.po > four.po
if msgfmt -c -o four.mo four.po 2> /dev/null; then exit 1; fi
"$PROGRAM" app four.po > /dev/null
msgfmt -c --use-fuzzy -o four.mo four.po

# A translation that only gettext's check can fault is still refused by it after a run.
echo '_("%(n)ld files")' > app/main.py
cat > fr.po <<'END'
msgid ""
msgstr "Content-Type: text/plain; charset=UTF-8\n"

#, python-format
msgid "%(n)ld files"
msgstr "%(x)ld f"
END
"$PROGRAM" app fr.po > /dev/null
if msgfmt --check-format -o fr.mo fr.po 2> /dev/null; then exit 1; fi
msgfmt -o fr.mo fr.po

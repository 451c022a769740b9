#!/bin/sh
# Runs the built program, $PROGRAM, on real files: README.md's example, and then its failures.
set -eu

mkdir app locale
cat > app/main.py <<'END'
# Translators: a button
print(_("Save the file"))
print(ngettext("%d page", "%d pages", count))
END
cat > locale/fr.po <<'END'
msgid "Save file"
msgstr "Enregistrer le fichier"
END
chmod 640 locale/fr.po
ln -s fr.po locale/fr_CA.po

"$PROGRAM" app locale/*.po > report
diff - report <<'END'
locale/fr.po: 1 new, 1 doubtful, 1 retired, 0 restored
  new       "%d page" / "%d pages"
  doubtful  "Save the file" (was "Save file")
  retired   "Save file"
END
grep -qx '#~ msgstr "Enregistrer le fichier"' locale/fr.po
test -n "$(find locale/fr.po -perm 640)"

# A second run doesn't even replace the file, wherever it's run from.
ln locale/fr.po first
(cd locale && "$PROGRAM" ../app/ fr.po > /dev/null)
test first -ef locale/fr.po

# A catalog is updated through a link, which stays a link. A link in the source is skipped.
echo '_("Quit")' > app/quit.py
ln -s ../locale app/locale
"$PROGRAM" app locale/fr_CA.po > /dev/null 2> errors
grep -qx 'msgid "Quit"' locale/fr.po
test -L locale/fr_CA.po
grep -qx 'msgupdate: app/locale: warning: skipped a symbolic link' errors

# Each name of a hard link is updated, though that parts them.
: > pt.po
ln pt.po pt_BR.po
"$PROGRAM" app pt.po pt_BR.po > /dev/null 2>&1
grep -qx 'msgid "Quit"' pt.po
cmp pt.po pt_BR.po

# A catalog may be inside the source folder.
: > app/de.po
"$PROGRAM" app app/de.po > /dev/null 2>&1
grep -qx 'msgid "Quit"' app/de.po

cp locale/fr.po saved
echo '_("Quit"' > app/quit.py
code=0
"$PROGRAM" app locale/fr.po 2> errors || code=$?
test "$code" = 1
grep -qx "msgupdate: app/quit.py:1: '(' was never closed" errors
cmp saved locale/fr.po

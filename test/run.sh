#!/bin/sh
# Runs the built program, $PROGRAM, on real files.
set -eu
mkdir -p app locale/fr
echo '_("Open")' > app/main.py
printf 'msgid "Print"\nmsgstr "Imprimer"\n' > locale/fr/app.po

"$PROGRAM" app locale/fr/app.po
grep -qx 'msgid "Open"' locale/fr/app.po
grep -qx '#~ msgstr "Imprimer"' locale/fr/app.po

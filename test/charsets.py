#!/usr/bin/env python3
"""Whatever its header says, GNU gettext and Python have to read a catalog that's saved as UTF-8."""
import gettext
import io
import itertools
from pathlib import Path

from helpers import msgupdate, run_tool, skip_without

skip_without("msgconv", "msgfmt")

LANGUAGE = "Language: fr"
UNSET = [f"Content-Type: text/plain{charset}" for charset in ["", "; charset=ASCII", "; charset=CHARSET"]]
UTF8 = "Content-Type: text/plain; charset=utf-8"
OTHERS = ["Content-Type: text/plain; charset=KOI8-R", "X-Was: charset=ASCII", "X-Was: charset=KOI8-R"]

Path("app").mkdir()
Path("app/main.py").write_text("_('é')", encoding="utf-8")
for lines in itertools.product([LANGUAGE, UTF8, *UNSET, *OTHERS], repeat=2):
    before = 'msgid ""\nmsgstr ""\n' + "".join(f'"{line}\\n"\n' for line in lines)
    Path("fr.po").write_text(before)
    result = msgupdate("app", "fr.po", check=False)

    # A header may only be refused if it names another charset, or has two Content-Types that may differ.
    declarations = [line for line in lines if line != LANGUAGE]
    if result.returncode == 1:
        assert set(declarations) & set(OTHERS) or (len(declarations) == 2 and lines[1] != UTF8), lines
        assert Path("fr.po").read_text() == before, lines
        continue

    assert result.returncode == 0, lines
    translated = Path("fr.po").read_bytes().removesuffix(b'""\n') + '"è"\n'.encode()
    assert 'msgid "é"\nmsgstr "è"'.encode() in run_tool("msgconv", "-t", "UTF-8", input=translated), lines
    shown = gettext.GNUTranslations(io.BytesIO(run_tool("msgfmt", "-o", "-", "-", input=translated)))
    assert shown.gettext("é") == "è", lines

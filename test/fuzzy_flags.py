#!/usr/bin/env python3
"""Has GNU gettext say which comments mark a translation for review, and the built program agree."""
import os
import string
import subprocess
from pathlib import Path

from helpers import msgupdate, skip_without

skip_without("msgfmt")

CHARACTERS = string.punctuation + " \t\v\fx"
SHAPES = ["#{} fuzzy", "#, c-format\n#{} fuzzy", "#,{}fuzzy", "#, fuzzy{}\n"]


def is_fuzzy_to_gettext():
    """Returns None if gettext refuses the catalog."""
    command = ["msgfmt", "--statistics", "-o", os.devnull, "fr.po"]
    result = subprocess.run(command, capture_output=True, env={**os.environ, "LC_ALL": "C"})
    return b"1 fuzzy" in result.stderr if result.returncode == 0 else None


Path("app").mkdir()
Path("app/main.py").write_text("_('a')")
marked = 0
for comment in [shape.format(character) for shape in SHAPES for character in CHARACTERS]:
    Path("fr.po").write_text(f'{comment}\nmsgid "a"\nmsgstr "b"\n')
    is_fuzzy = is_fuzzy_to_gettext()
    if is_fuzzy is None:
        continue
    marked += is_fuzzy

    result = msgupdate("app", "fr.po", check=False)
    if any(line.startswith("#,") and "\\" in line for line in comment.split("\n")):
        assert result.returncode == 1, comment
    else:
        assert result.stdout.startswith(f"fr.po: 0 new, {int(is_fuzzy)} doubtful"), comment
    assert is_fuzzy_to_gettext() == is_fuzzy, comment

assert marked > 10

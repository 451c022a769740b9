#!/usr/bin/env python3
"""Has Python's gettext module say which functions translate, and what each of their arguments is.

The built program has to know them all, with no --keyword.
"""
import gettext
import inspect
import itertools
from pathlib import Path

from helpers import msgupdate

FIELDS = {"context": "msgctxt", "message": "msgid", "msgid1": "msgid", "msgid2": "msgid_plural"}
OTHER_ARGUMENTS = ['"app"', '""', r'"\0\4"', "name", "find()"]  # for a domain or a count

functions = [name for name in gettext.__all__ if name.endswith("gettext")]
assert len(functions) >= 8

Path("app").mkdir()
for function, other in itertools.product(functions, OTHER_ARGUMENTS):
    parameters = inspect.signature(getattr(gettext, function)).parameters
    arguments = [f'"{name}"' if name in FIELDS else other for name in parameters]
    call = f"{function}({', '.join(arguments)})"
    Path("app/main.py").write_text(f"# Translators: a note\n{call}")
    Path("fr.po").write_text("")
    result = msgupdate("app", "fr.po", check=False)
    assert (result.returncode, result.stderr) == (0, ""), (call, result.stderr)

    fields = "".join(f'{FIELDS[name]} "{name}"\n' for name in parameters if name in FIELDS)
    assert f"#. Translators: a note\n#: main.py:2\n{fields}msgstr" in Path("fr.po").read_text(), call

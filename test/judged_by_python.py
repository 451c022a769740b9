#!/usr/bin/env python3
"""Runs the built program on source in many encodings and layouts, and has Python run the same source.

The catalog has to hold just the messages that the running source asks for, with their notes.
"""
import encodings
import itertools
import pkgutil
import sys
from pathlib import Path

from helpers import msgupdate

FIRST_LINES = [
    [],
    ["# coding: {encoding}"],
    ["# -*- coding: {encoding} -*- {word}"],
    ["#!/usr/bin/env python3", "# vim: fileencoding={encoding}"],
    ["# {word}", "# coding={encoding}"],
    ["#", "#", "# coding: cp437"],
    ["# {word}", "encoding=cp437 = None"],
]
WORDS = {"utf-8": "é語", "utf-8-sig": "é語", "latin-1": "é", "koi8-r": "ж", "shift_jis": "表"}
LINE_ENDS = ["\n", "\r\n", "\r"]

INDENTS = ["", "  ", "    ", "\t", "\f", "\f    ", "    \f"]
FILLERS = ["", "# remark", "\\", "\\\n", "x = 1", "x = (\n1)", "x = \\\n1", "x = '''\n # Translators: no\n'''"]
LAST_PIECES = ["", "\n", " ", "\t", "\f", "\\\n", "# remark", ";'''\n#'''"]


def encoded_sources():
    """Yields each file's bytes, and the notes on its one message."""
    choices = itertools.product(FIRST_LINES, WORDS.items(), LINE_ENDS, [False, True])
    for number, (first_lines, (encoding, word), line_end, has_note) in enumerate(choices):
        notes = [f"Translators: {word}"] if has_note else []
        lines = [line.format(encoding=encoding, word=word) for line in first_lines]
        lines += [f"# {note}" for note in notes] + [f"_('{word} {number}')"]
        yield "".join(line + line_end for line in lines).encode(encoding), notes


def laid_out_sources():
    """The same, for files that have an oddly indented line before their message."""
    notes = ["Translators: one", "two"]
    for number, (indent, filler, last) in enumerate(itertools.product(INDENTS, FILLERS, INDENTS)):
        lines = ["if True:", "    x = 0", indent + filler, last + "x = 2"]
        lines += [f"{last}# {note}" for note in notes] + [f"{last}_('{number}')"]
        yield "\n".join(lines).encode(), notes


def oddly_ended_sources():
    """The same, for files that have any mix of layout after their message."""
    endings = sorted({"".join(pieces) for pieces in itertools.product(LAST_PIECES, repeat=3)})
    for number, ending in enumerate(endings):
        yield f"# Translators: one\n_('end {number}'){ending}".encode(), ["Translators: one"]


def sources_in_every_codec():
    """The same, for plain ASCII that declares each of Python's codecs."""
    for codec in pkgutil.iter_modules(encodings.__path__):
        yield f"# coding: {codec.name}\n# Translators: one\n_('{codec.name}')\n".encode(), ["Translators: one"]


def calls_made_by(source):
    calls = []
    exec(compile(source, "", "exec"), {"_": lambda text: calls.append((text, sys._getframe(1).f_lineno))})
    return calls


def update(folder):
    Path("fr.po").write_text("")
    return msgupdate(folder, "fr.po", check=False)


Path("app").mkdir()
Path("bad").mkdir()
expected = []
sources = [*encoded_sources(), *laid_out_sources(), *oddly_ended_sources(), *sources_in_every_codec()]
for number, (source, notes) in enumerate(sources):
    try:
        [(message, line)] = calls_made_by(source)
    except SyntaxError:
        Path("bad/a.py").write_bytes(source)
        assert update("bad").returncode == 1, source
        continue
    name = f"{number:04}.py"
    Path("app", name).write_bytes(source)
    expected.append([f"#. {note}" for note in notes] + [f"#: {name}:{line}", f'msgid "{message}"', 'msgstr ""'])

assert len(expected) > 100
result = update("app")
assert (result.returncode, result.stderr) == (0, ""), result.stderr
found = [entry.splitlines() for entry in Path("fr.po").read_text(encoding="utf-8").split("\n\n")[1:]]
for entry, wanted in itertools.zip_longest(found, expected):
    assert entry == wanted, (entry, wanted)

#!/usr/bin/env python3
"""Runs the built program on generated releases, and has GNU gettext read the catalogs.

The program's proofs and its read-back check see a catalog through its own reader. This doesn't.
"""
import gettext
import io
import random
import subprocess
from collections import Counter
from pathlib import Path

from helpers import msgupdate, run_tool, skip_without

skip_without("msgcat", "msgattrib", "msgfmt", "msgcmp", "xgettext")

LAYOUTS = [[], ["--width=20"], ["--no-wrap"], ["--indent"], ["--strict"], ["--sort-output"], ["--indent", "--width=20"]]
WORDS = ["save", "the", "file", "Größe", "語", '"quoted"', "C:\\", "#~", "msgstr", "two\nlines", "a\ttab", "\x1b"]
COMMENTS = ["# Ask Zoé", "#   indented", '# msgid "a"', "# in C:\\ ", "# fuzzy"]
HEADER = r"""# Polish
msgid ""
msgstr "Language: pl\nContent-Type: text/plain; charset=UTF-8\nPlural-Forms: nplurals=3; plural=n%3;\n"
"""


def any_text(rng, number):
    return " ".join(rng.choices(WORDS, k=rng.randint(1, 12))) + f" {number}"


def field(keyword, text):
    spelled = "".join(char if char >= " " and char not in '"\\' else f"\\{ord(char):03o}" for char in text)
    return f'{keyword} "{spelled}"'


def any_entry(rng, context, message, plural):
    lines = [] if context is None else [field("msgctxt", context)]
    lines.append(field("msgid", message))
    if plural is None:
        lines.append(field("msgstr", any_text(rng, 0)))
    else:
        lines.append(field("msgid_plural", plural))
        lines += [field(f"msgstr[{index}]", any_text(rng, index)) for index in range(3)]
    mark = rng.choice(["", "", "#~ "])
    comments = rng.sample(COMMENTS, rng.randint(0, 2)) + rng.choice([[], [], ["#, fuzzy"]])
    return "".join(f"{line}\n" for line in comments + [mark + line for line in lines])


def call(context, message, plural):
    function = ("" if plural is None else "n") + ("" if context is None else "p") + "gettext"
    arguments = [repr(text) for text in (context, message, plural) if text is not None]
    return f"{function}({', '.join(arguments + ([] if plural is None else ['count']))})\n"


def compiled(catalog):
    """Returns what an application would show, by its message and plural form."""
    shown = gettext.GNUTranslations(io.BytesIO(run_tool("msgfmt", "-o", "-", "-", input=catalog)))
    return shown._catalog


def all_translations(catalog):
    return compiled(run_tool("msgattrib", "--clear-obsolete", "--clear-fuzzy", input=catalog))


def comments(catalog):
    lines = run_tool("msgcat", "-", input=catalog).splitlines()
    return Counter(line.rstrip() for line in lines if line.startswith(b"# "))


Path("app").mkdir()
for seed in range(3 * len(LAYOUTS)):
    print("seed", seed, flush=True)
    rng = random.Random(seed)
    entries, calls, kept = [HEADER], [], set()
    for number in range(60):
        context = rng.choice([None, None, any_text(rng, number)])
        message = any_text(rng, number)
        plural = rng.choice([None, any_text(rng, number)])
        entries.append(any_entry(rng, context, message, plural))
        match rng.choice(["kept", "reworded", "removed"]):
            case "kept":
                calls.append(call(context, message, plural))
                kept.add(message if context is None else f"{context}\4{message}")
            case "reworded":
                calls.append(call(context, message + "!", rng.choice([None, "others"])))

    before = run_tool("msgcat", *LAYOUTS[seed % len(LAYOUTS)], "-", input="\n".join(entries).encode())
    Path("pl.po").write_bytes(before.replace(b"\n", rng.choice([b"\n", b"\r\n"])))
    Path("app/main.py").write_text("".join(calls), encoding="utf-8")
    msgupdate("app", "pl.po")
    after = Path("pl.po").read_bytes()

    # No translation, plural form, header line or comment is lost.
    assert len(all_translations(before)) > 60
    assert all_translations(before).items() <= all_translations(after).items()
    assert comments(before) <= comments(after)

    # The application shows just the reviewed translations of the messages that haven't changed.
    reviewed = compiled(run_tool("msgattrib", "--clear-obsolete", input=before))
    kept.add("")
    assert compiled(after) == {
        key: text for key, text in reviewed.items() if (key[0] if isinstance(key, tuple) else key) in kept
    }

    # The entries in use are the messages that xgettext finds.
    keywords = ["--keyword=pgettext:1c,2", "--keyword=npgettext:1c,2,3"]
    run_tool("xgettext", "--from-code=UTF-8", *keywords, "-o", "app.pot", "app/main.py")
    command = ["msgcmp", "--use-fuzzy", "--use-untranslated", "pl.po", "app.pot"]
    comparison = subprocess.run(command, capture_output=True)
    assert (comparison.returncode, comparison.stderr) == (0, b""), comparison.stderr

#!/usr/bin/env python3
"""Compares the built program with a plain model of the placeholder rules, on generated entries.

Then Python formats each translation that was left unmarked, to see that none would crash.
"""
import itertools
import random
import re
from collections import Counter
from pathlib import Path

from helpers import msgupdate

PERCENT, BRACE = STYLES = ["python-format", "python-brace-format"]
NAME = r"(?P<name>[A-Za-z0-9_.\[\]]+)"
SYNTAX = {
    PERCENT: re.compile(r"[^%]|%%|(?P<hole>%(\(" + NAME + r"\))?[0-9#+-]*(\.[0-9]+)?[diouxXeEfFgGcrsa])"),
    BRACE: re.compile(r"[^{}]|{{|}}|(?P<hole>{" + NAME + r"?(![rsa])?(:[^{}]*)?})"),
}
PIECES = {
    PERCENT: ["%(a)s", "%(a)d", "%(b)-5s", "%(c)s", "%(d).2f", "%s", "%03d", "%%"],
    BRACE: ["{a}", "{a!r}", "{b:>3}", "{c}", "{d}", "{}", "{0}", "{1}", "{{", "}}"],
}
LITTER = ["%", "{", "}", "a", "(a)s", " ", "é", "%.f", "{a b}"]


def holes(style, text):
    """Returns the placeholders' matches, or None if the text is invalid."""
    found = [match for match in SYNTAX[style].finditer(text) if match["hole"]]
    names = [match["name"] for match in found]
    is_mixed = None in names and any(name and (style == PERCENT or name[0].isdigit()) for name in names)
    return None if is_mixed or SYNTAX[style].sub("", text) else found


def styles_of(texts, flags):
    found = {style: [holes(style, text) for text in texts] for style in STYLES if f"no-{style}" not in flags}
    return [style for style in found if None not in found[style] and any(found[style])]


def needs(style, text):
    found = holes(style, text)
    unnamed = [match[0][-1] for match in found if not match["name"]]
    if style == PERCENT:
        return unnamed, {(match["name"], match[0][-1]) for match in found if match["name"]}
    return [], {match["name"] for match in found if match["name"]} | set(map(str, range(len(unnamed))))


def is_faulty(style, texts, form):
    if holes(style, form) is None:
        return True
    if len(texts) == 1:
        return needs(style, form) != needs(style, texts[0])
    (unnamed, named), text, plural = (needs(style, each) for each in [form, *texts])
    return unnamed not in [text[0], plural[0]] or not named <= text[1] | plural[1]


def names_in(style, texts):
    names = [match["name"] for text in texts for match in holes(style, text) if match["name"]]
    return sorted(set(names), key=names.index)


def renamed(style, old_texts, texts, form):
    before, after = names_in(style, old_texts), names_in(style, texts)
    for gone, come in itertools.product(before, set(after) - set(before)):
        if after == [come if name == gone else name for name in before]:
            for match in reversed(holes(style, form) or []):
                if match["name"] == gone:
                    form = form[: match.start("name")] + come + form[match.end("name") :]
    return form


def can_format(style, text, values):
    try:
        if style == PERCENT:
            text % (values[1] or values[0])
        else:
            text.format(*values[0], **values[1])
    except (IndexError, KeyError, TypeError, ValueError):
        return False
    return True


def entry(texts, forms, flags, mark=""):
    keywords = ["msgid", "msgstr"] if len(texts) == 1 else ["msgid", "msgid_plural", "msgstr[0]", "msgstr[1]"]
    fields = "".join(f'{mark}{keyword} "{text}"\n' for keyword, text in zip(keywords, texts + forms))
    return (f"#, {', '.join(flags)}\n" if flags else "") + fields


def any_case(rng):
    """Returns a message's old texts and its new ones, and its old forms and flags."""
    pieces = 3 * rng.choice([*PIECES.values(), PIECES[PERCENT] + PIECES[BRACE]]) + LITTER
    base = rng.choices(pieces, k=rng.randint(1, 3))
    count = rng.randint(1, 2)

    def variants(prefix):
        return [prefix + "".join(rng.choice([piece] * 3 + [rng.choice(pieces)]) for piece in base) for _ in range(count)]

    prefix = rng.randbytes(40).hex() + " "  # This is long enough to decide the pairing.
    old_texts = variants(prefix)
    flags = [flag for flag in [BRACE, PERCENT, "no-wrap", f"no-{PERCENT}", f"no-{BRACE}"] if rng.random() < 0.1]
    with_new_name = [re.sub("(?<=[({])[a0]", "user", text) for text in old_texts]
    forms = variants("")
    if count == 2 and rng.random() < 0.25:
        forms[rng.randrange(2)] = ""
    return old_texts, rng.choice([old_texts, with_new_name, variants(prefix)]), forms, flags


rng = random.Random(1)
cases = [any_case(rng) for _ in range(10_000)]
Path("app").mkdir()
calls = [f"{'_' if len(texts) == 1 else 'ngettext'}{(*texts, 1)}\n" for _, texts, _, _ in cases]
Path("app/main.py").write_text("".join(calls), encoding="utf-8")
Path("fr.po").write_text("".join(entry(texts, forms, flags) for texts, _, forms, flags in cases), encoding="utf-8")

report = msgupdate("app", "fr.po").stdout
listed = {line.split('"')[1] for line in report.splitlines() if line.endswith(" [placeholders]")}
saved = Path("fr.po").read_bytes()
entries = {block + "\n" for block in re.sub(r"(?m)^#[:|].*\n", "", saved.decode()).strip().split("\n\n")}
msgupdate("app", "fr.po")
assert Path("fr.po").read_bytes() == saved

seen = Counter()
for case in cases:
    old_texts, texts, old_forms, old_flags = case
    styles, forms = styles_of(texts, old_flags), old_forms
    if texts[0] != old_texts[0]:
        assert entry(old_texts, old_forms, old_flags, "#~ ") in entries, case
        for style in set(styles) & set(styles_of(old_texts, old_flags)):
            forms = [renamed(style, old_texts, texts, form) for form in forms]

    has_fault = any(is_faulty(style, texts, form) for style in styles for form in forms if form)
    is_marked = has_fault or "" in forms or texts != old_texts
    invalid = [style for style in STYLES if any(holes(style, text) is None for text in texts)]
    kept = [style for style in invalid if texts == old_texts and f"no-{style}" not in old_flags]
    flags = [flag for flag in old_flags if flag in styles + kept or flag not in STYLES]
    flags += [style for style in styles if style not in flags]
    assert entry(texts, forms, ["fuzzy"] * is_marked + flags) in entries, case
    assert (texts[0] in listed) == has_fault, case
    seen.update(renamed=forms != old_forms, faulty=has_fault, trusted=bool(styles) and not is_marked)
    seen.update(only_partial="" in forms and not has_fault and texts == old_texts)
    seen.update(kept_flag=any(style in flags for style in kept))

    # Whatever values the message can be formatted with, so can a translation that will be shown.
    for style in [] if is_marked else styles:
        for count in range(4):
            values = (7,) * count, dict.fromkeys(names_in(style, texts), 7)
            if all(can_format(style, text, values) for text in texts):
                assert all(can_format(style, form, values) for form in forms), case

assert min(seen.values()) > 100, seen

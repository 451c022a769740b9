#!/usr/bin/env python3
"""Runs the built program on a large project, in a release that rewords every tenth message."""
import random
from pathlib import Path

from helpers import msgupdate

FILES, MESSAGES_PER_FILE, LANGUAGES = 1000, 20, 5

rng = random.Random(1)
words = ["".join(rng.choices("etaoinshrdlucmfw", k=rng.randint(2, 9))) for _ in range(3000)]
before = [" ".join(rng.choices(words, k=rng.randint(3, 12))) + f" {n}" for n in range(FILES * MESSAGES_PER_FILE)]
after = [text + " now" if n % 10 == 0 else text for n, text in enumerate(before)]

Path("app").mkdir()
for n in range(FILES):
    texts = after[n * MESSAGES_PER_FILE : (n + 1) * MESSAGES_PER_FILE]
    Path(f"app/m{n}.py").write_text("".join(f"# Translators: a note\nshow(_({text!r}))\n" for text in texts))

catalogs = [Path(f"language{n}.po") for n in range(LANGUAGES)]
for catalog in catalogs:
    catalog.write_text("".join(f'msgid "{text}"\nmsgstr "{text.upper()}"\n\n' for text in before))

report = msgupdate("app", *catalogs).stdout
reworded = len(before) // 10
assert report.count(f": 0 new, {reworded} doubtful, {reworded} retired, 0 restored\n") == LANGUAGES

lines = set(report.splitlines())
assert all(f'  doubtful  "{text} now" (was "{text}")' in lines for text in before[::10])

updated = [catalog.read_text() for catalog in catalogs]
for contents in updated:
    lines = {line.removeprefix("#~ ") for line in contents.splitlines()}
    assert all(f'msgstr "{text.upper()}"' in lines for text in before)

msgupdate("app", *catalogs)
assert [catalog.read_text() for catalog in catalogs] == updated

# Pruning drops just the predecessors, which are all that's retired.
report = msgupdate("app", *catalogs, "--prune").stdout
assert report.count(f": 0 new, {reworded} doubtful, 0 retired, 0 restored, {reworded} pruned\n") == LANGUAGES
listed = [line for line in report.splitlines() if line.startswith("  pruned ")]
assert listed == [f'  pruned    "{text}"' for text in before[::10]] * LANGUAGES

pruned = [contents[: contents.index("\n#~ ")] for contents in updated]
assert [catalog.read_text() for catalog in catalogs] == pruned

msgupdate("app", *catalogs, "--prune")
assert [catalog.read_text() for catalog in catalogs] == pruned

# One message with very many placeholders, of which one is renamed.
holes = " ".join(f"{{n{n}}} %(n{n})s" for n in range(50_000))
Path("long").mkdir()
Path("long/m.py").write_text(f'_("{holes} {{new}}")')
Path("long.po").write_text(f'msgid "{holes} {{old}}"\nmsgstr "{{old}} {holes}"\n')
msgupdate("long", "long.po")
assert f'\nmsgstr "{{new}} {holes}"\n' in Path("long.po").read_text()

import ./catalog { Message, MessageKey }

// There are few wordings, and most are alike, so that a history often rewords and restores them.
table Phrase | id: Str {
  file       | "Save file"
  a_file     | "Save a file"
  two_lines  | "Save a\n\"file\""
  other      | "Größe"
}

type Plural = singular | files | things
data Use { phrase: Phrase, has_context: Bool, plural: Plural }

type Step =
  | release(calls: List<Use>, prunes: Bool)
  | translate(entry: u8)
  | rewrite(entry: u8)
  | approve(entry: u8)

fn messages_of(calls: [Use]) -> Messages {
  Map.of(
    calls,
    use => (
      MessageKey { context: if use.has_context { "menu" } else { none }, id: use.phrase.id },
      Message {
        plural: if use.plural is :singular { none } else { use.plural.name },
        notes: ["Translators: {use.plural.name}"],
        references: ["a.py:{calls.size}"],
      },
    ),
  )
}

// A run that prunes differs from the usual one only in the retired entries that it lists as pruned.
fn check_pruning(file: Str, messages: Messages) {
  usual = plan(file, messages, prunes: false)
  pruned = plan(file, messages, prunes: true)
  merged = po_reader.read(usual.new_file else file).entries
  kept = po_reader.read(pruned.new_file else file).entries
  expect kept.entry_list()
    == merged.entry_list().filter(was => not was.value.is_retired or kept.has(was.key))

  lines = pruned.report.lines()
  dropped = merged.size - kept.size
  expect lines[lines.size - dropped..].all(line => line.starts_with("  pruned "))
  expect lines[0] == "{usual.report.lines()[0]}, {dropped} pruned"
  expect lines[1..lines.size - dropped] == usual.report.lines()[1..]
}

test "over many releases, every translation is kept, and is only trusted where it was approved" (
  steps: List<Step>,
) {
  var file = "msgid \"\"\nmsgstr \"Plural-Forms: nplurals=3;\""
  var written = List<Text>(), approved = Set<(MessageKey, Text?, List<Text>)>()
  for index, step in steps {
    match step {
      :release(calls, prunes) => {
        if prunes { check_pruning(file, messages_of(calls)) }
        file = plan(file, messages_of(calls), prunes).new_file else file
        expect plan(file, messages_of(calls), prunes).new_file is none
      }
      :translate(choice) | :rewrite(choice) | :approve(choice) => {
        var edited = po_reader.read(file)
        keys = edited.entries.keys()
        if keys.is_empty() { continue }

        key = keys[Int(choice) % keys.size]
        edit entry = edited.entries.get(key) else panic("it's one of the keys")
        for edit form in entry.translation.forms {
          if step is :rewrite(_) or (step is :translate(_) and form.is_empty()) {
            form = "<text {index}.{written.size}>"
            written.push(form)
          }
        }

        entry.translation.needs_review = false
        approved.add((key, entry.message.plural, entry.translation.forms))
        file = po_writer.write(edited)

        // Only a translator may get rid of a text, by writing over its last copy.
        if step is :rewrite(_) { written.retain(text => file.contains(text)) }
      }
    }

    expect written.all(text => file.contains(text))
    for key, entry in po_reader.read(file).entries {
      forms = entry.translation.forms
      expect forms.size == if entry.message.plural is none { 1 } else { 3 }
      expect entry.translation.needs_review
        or forms.join("") == ""
        or approved.has((key, entry.message.plural, forms))
    }
  }
}

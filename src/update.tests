import ./catalog { Message, MessageKey }

// There are few wordings, and most are alike, so that a history often rewords and restores them.
table Phrase | id: Str {
  file       | "Save file"
  a_file     | "Save a file"
  two_lines  | "Save a\n\"file\""
  other      | "Größe"
}

type Plural = singular | files | things
data Use { phrase: Phrase, has_context: Bool, plural: Plural }
type Step = release(List<Use>) | translate(entry: u8) | approve(entry: u8)

fn messages_of(calls: [Use]) -> Messages {
  Map.of(
    calls,
    use => (
      MessageKey { context: if use.has_context { "menu" } else { none }, id: use.phrase.id },
      Message {
        plural: if use.plural is :singular { none } else { use.plural.name },
        notes: ["Translators: {use.plural.name}"],
        references: ["a.py:{calls.size}"],
      },
    ),
  )
}

test "over many releases, every translation is kept, and is only trusted where it was approved" (
  steps: List<Step>,
) {
  var file = "msgid \"\"\nmsgstr \"Plural-Forms: nplurals=3;\""
  var written = List<Text>(), approved = Set<(MessageKey, Text?, List<Text>)>()
  for step in steps {
    match step {
      :release(calls) => {
        file = plan(file, messages_of(calls), prunes: false).new_file else file
        expect plan(file, messages_of(calls), prunes: false).new_file is none
      }
      :translate(choice) | :approve(choice) => {
        var edited = po_reader.read(file)
        keys = edited.entries.keys()
        if keys.is_empty() { continue }

        key = keys[Int(choice) % keys.size]
        edit entry = edited.entries.get(key) else panic("it's one of the keys")
        for edit form in entry.translation.forms {
          if step is :translate(_) and form.is_empty() {
            form = "<text {written.size}>"
            written.push(form)
          }
        }

        entry.translation.needs_review = false
        approved.add((key, entry.message.plural, entry.translation.forms))
        file = po_writer.write(edited)
      }
    }

    expect written.all(text => file.contains(text))
    for key, entry in po_reader.read(file).entries {
      forms = entry.translation.forms
      expect forms.size == if entry.message.plural is none { 1 } else { 3 }
      expect entry.translation.needs_review
        or forms.join("") == ""
        or approved.has((key, entry.message.plural, forms))
    }
  }
}

// Gathers the messages of Python source files.
import printf
import ./catalog { Message, MessageKey, Messages, Wording, header_key }
import ./keywords { Keyword, OwnKeywords, Position }
import ./python_source { Call, Note, PythonSource, Scan }

pub table Problem    | message: Str {
  not_literal        | "skipped a call whose message isn't literal text"
  empty              | "skipped an empty message, which gettext keeps for a catalog's header"
  reserved_character | `skipped a message with \0 or \4 in it, which gettext keeps for itself`
  other_plural       | "this message has another plural elsewhere, which is the one that's used"
  stray_note         | "skipped a note for translators that isn't beside or above a message"
}

pub data Warning { line: Int, problem: Problem }

pub type Extraction {
  keywords: Map<Text, Keyword>,
  note_tag: Text,
  added_notes: Set<(MessageKey, List<Text>)> = Set(),
  pub readonly messages: Messages = Map(),  // in the order of their first use
}

pub fn Extraction.new(own_keywords: OwnKeywords, note_tag: Str) -> Extraction {
  Extraction { keywords: keywords.with_standard(own_keywords), note_tag }
}

pub fn Extraction.add_file(edit self, name: Str, source: [u8]) -> List<Warning> {
  @add_scan(name, PythonSource.scan(source, @keywords.keys(), @note_tag))
}

fn Extraction.add_scan(edit self, name: Str, scan: Scan) -> List<Warning> {
  // A message that's left out has its translation retired, so no call is skipped without cause, or
  // without a warning.
  claim every call in scan.calls {
    is_gathered(call, @keywords, @messages)
      or (not is_usable(call, @keywords) and is_warned_of(call, result))
  }

  // A translation is for the plural that the source has, and a call with another gets a warning.
  claim every call in scan.calls {
    has_its_plural(call, @keywords, @messages) or is_warned_of(call, result)
  }

  claim keeps_messages(old @messages, @messages)

  // A catalog's references are separated by spaces.
  file = printf.replace_control_chars(name).replace(" ", "%20")
  var warnings = List<Warning>()
  var notes_by_call = List.filled(scan.calls.size, List<Note>())
  by_line = calls_by_line(scan.calls)
  for note in scan.notes {
    calls = calls_for(note, by_line)
    if calls.is_empty() {
      warnings.push(Warning { line: note.line, problem: :stray_note })
    }

    for index in calls { notes_by_call[index].push(note) }
  }

  for index, call in scan.calls {
    invariant identical(@keywords, old @keywords) and keeps_messages(old @messages, @messages)

    @add_call(call, "{file}:{call.line}", notes_by_call[index]) catch problem {
      warnings.push(Warning { line: call.line, problem })
    }
  }

  warnings.sorted_by(warning => warning.line)
}

// Returns the indexes of the calls on each line: those that have their name or their text there, or
// else those whose parentheses it's in.
fn calls_by_line(calls: [Call]) -> Map<Int, List<Int>> {
  var by_line = Map<Int, List<Int>>()
  for index, call in calls {
    for line in call.own_lines { by_line.get_or_insert(line, []).push(index) }
  }

  owned = Set.of(by_line.keys())
  for index, call in calls {
    for line in call.line..=call.end_line {
      if not owned.has(line) { by_line.get_or_insert(line, []).push(index) }
    }
  }

  by_line
}

// A note is for the calls on its line of code, or else on the statement's next line that has any.
fn calls_for(note: Note, by_line: Map<Int, List<Int>>) -> List<Int> {
  for line in note.code_line..=note.statement_end {
    if by_line.get(line) is some(calls) { return calls }
  }

  []
}

fn Extraction.add_call(edit self, call: Call, reference: Str, notes: [Note]) {
  claim is_gathered(call, @keywords, @messages) or (fails and not is_usable(call, @keywords))
  claim if succeeds { has_its_plural(call, @keywords, @messages) }
  claim keeps_messages(old @messages, @messages)
  claim identical(@keywords, old @keywords)

  keyword = @keywords.get(call.function) else panic("Python only reports the functions it's given")
  wording = wording_of(call, keyword)
  if wording.key == header_key { fail Problem.empty }

  edit message = @messages.get_or_insert(wording.key, Message {})
  if message.references.last() != reference { message.references.push(reference) }
  for note in notes {
    if @added_notes.add((wording.key, note.lines)) { message.notes.extend(note.lines) }
  }

  // A catalog has one entry for a message that's used both with and without a plural.
  if message.plural is none { message.plural = wording.plural }
  if wording.plural is not none and wording.plural != message.plural { fail Problem.other_plural }
}

fn wording_of(call: Call, keyword: Keyword) -> Wording {
  context = keyword.context.map(position => text_at(call, position))
  plural = keyword.plural.map(position => text_at(call, position))
  Wording { key: MessageKey { context, id: text_at(call, keyword.id) }, plural }
}

fn text_at(call: Call, position: Position) -> Text {
  some(some(text)) = call.arguments.get(position - 1) else fail Problem.not_literal
  if text.has(0) or text.has(4) { fail Problem.reserved_character }
  text
}

spec fn argument(call: Call, position: Position) -> Text? {
  if position <= call.arguments.size { call.arguments[position - 1] } else { none }
}

spec fn is_plain_text(call: Call, position: Position) -> Bool {
  argument(call, position) is some(text) and not text.has(0) and not text.has(4)
}

// The call's message, context and plural are literal text that a catalog can hold.
spec fn is_usable(call: Call, keywords: Map<Text, Keyword>) -> Bool {
  keywords.get(call.function) is some(keyword)
    and is_plain_text(call, keyword.id)
    and (if keyword.context is some(position) { is_plain_text(call, position) })
    and (if keyword.plural is some(position) { is_plain_text(call, position) })
    and (keyword.context is not none or argument(call, keyword.id) != "")
}

spec fn message_for(call: Call, keyword: Keyword, messages: Messages) -> Message? {
  id = argument(call, keyword.id) else return none
  context = if keyword.context is some(position) { argument(call, position) } else { none }
  messages.get(MessageKey { context, id })
}

// The call's text is a message, under the call's context, and has a plural if the call does.
spec fn is_gathered(call: Call, keywords: Map<Text, Keyword>, messages: Messages) -> Bool {
  keyword = keywords.get(call.function) else return false
  is_usable(call, keywords)
    and message_for(call, keyword, messages) is some(message)
    and (keyword.plural is none or message.plural is not none)
}

spec fn has_its_plural(call: Call, keywords: Map<Text, Keyword>, messages: Messages) -> Bool {
  keyword = keywords.get(call.function) else return false
  position = keyword.plural else return true
  argument(call, position) is some(plural)
    and message_for(call, keyword, messages)?.plural == plural
}

spec fn is_warned_of(call: Call, warnings: [Warning]) -> Bool {
  any warning in warnings { warning.line == call.line }
}

// No message goes, and none changes the plural that it has.
spec fn keeps_messages(before: Messages, after: Messages) -> Bool {
  every key, was in before {
    after.get(key) is some(now) and (was.plural is none or now.plural == was.plural)
  }
}

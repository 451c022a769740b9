// Gathers the messages of Python source files.
import printf
import ./catalog { Message, MessageKey, Messages, Wording, header_key }
import ./keywords { Keyword, Position }
import ./python_source { Call, PythonSource }

pub table Problem    | message: Str {
  not_literal        | "skipped a call whose message isn't literal text"
  empty              | "skipped an empty message, which gettext keeps for a catalog's header"
  reserved_character | `skipped a message with \0 or \4 in it, which gettext keeps for itself`
  other_plural       | "this message has another plural elsewhere, which is the one that's used"
}

pub data Warning { line: Int, problem: Problem }

pub type Extraction {
  keywords: Map<Text, Keyword>,
  pub readonly messages: Messages = Map(),  // in the order of their first use
}

pub fn Extraction.new(own_keywords: [Keyword]) -> Extraction {
  Extraction { keywords: keywords.with_standard(own_keywords) }
}

pub fn Extraction.add_file(edit self, name: Str, source: [u8]) -> List<Warning> {
  scan = PythonSource.scan(source, @keywords.keys())

  // A catalog's references are separated by spaces.
  file = printf.replace_control_chars(name).replace(" ", "%20")
  var warnings = List<Warning>()
  for call in scan.calls {
    @add_call(call, "{file}:{call.line}") catch problem {
      warnings.push(Warning { line: call.line, problem })
    }
  }

  warnings
}

fn Extraction.add_call(edit self, call: Call, reference: Str) {
  keyword = @keywords.get(call.function) else panic("Python only reports the functions it's given")
  wording = wording_of(call, keyword)
  if wording.key == header_key { fail Problem.empty }

  edit message = @messages.get_or_insert(wording.key, Message {})
  if message.references.last() != reference { message.references.push(reference) }

  // A catalog has one entry for a message that's used both with and without a plural.
  if message.plural is none { message.plural = wording.plural }
  if wording.plural is not none and wording.plural != message.plural { fail Problem.other_plural }
}

fn wording_of(call: Call, keyword: Keyword) -> Wording {
  context = keyword.context.map(position => text_at(call, position))
  plural = keyword.plural.map(position => text_at(call, position))
  Wording { key: MessageKey { context, id: text_at(call, keyword.id) }, plural }
}

fn text_at(call: Call, position: Position) -> Text {
  some(some(text)) = call.arguments.get(position - 1) else fail Problem.not_literal
  if text.has(0) or text.has(4) { fail Problem.reserved_character }
  text
}

// Which functions translate, and which of their arguments is which.

// An argument's position, counted from 1.
pub type Position = Int where it >= 1

pub data Keyword {
  function: Text,
  context: Position? = none,
  id: Position = 1,
  plural: Position? = none,
}

// A keyword is spelled as it is for xgettext, as in tr, or tr:1c,2,3 with a context and a plural.
pub Keyword is Shown {
  fn text(self) -> Text {
    var positions = List<Text>()
    if @context is some(context) { positions.push("{context}c") }
    positions.push("{@id}")
    if @plural is some(plural) { positions.push("{plural}") }
    "{@function}:{positions.join(",")}"
  }
}

pub Keyword is FromText {
  misfit = "must be a function's name and its arguments' positions, as in tr or tr:1c,2,3"

  fn read(text: Str) -> Keyword? {
    (function, spec) = text.cut(':')
    if function.is_empty() or not function.bytes.all(is_name_byte) { return none }

    var context: Position? = none, texts = List<Position>(), used = Set<Int>()
    for part in (spec else "1").split(',') {
      position = try Position.of(try part.trim_suffix("c").parse_digits(10))
      if used.has(position) { return none }
      used.add(position)

      if not part.ends_with("c") {
        texts.push(position)
      } else if context is none {
        context = position
      } else {
        return none
      }
    }

    if texts.size > 2 { return none }
    Keyword { function, context, id: try texts.first(), plural: texts.get(1) }
  }
}

fn is_name_byte(byte: u8) -> Bool {
  byte.is_letter() or byte.is_digit() or byte == '_' or byte >= 128
}

// The team's keywords.
pub type OwnKeywords = List<Keyword> where all_agree(it), "gives one function two sets of positions"

fn all_agree(keywords: [Keyword]) -> Bool {
  keywords.all(one => keywords.all(other => one.function != other.function or one == other))
}

// Those of gettext, and Django's and Flask-Babel's lazy forms. A domain is ignored.
const standard: List<Text> = [
  "_", "N_", "gettext", "gettext_noop", "gettext_lazy", "lazy_gettext",
  "ngettext:1,2", "ngettext_lazy:1,2", "lazy_ngettext:1,2",
  "pgettext:1c,2", "pgettext_lazy:1c,2", "lazy_pgettext:1c,2",
  "npgettext:1c,2,3", "npgettext_lazy:1c,2,3", "lazy_npgettext:1c,2,3",
  "dgettext:2", "dngettext:2,3", "dpgettext:2c,3", "dnpgettext:2c,3,4",
]

// Returns the standard keywords and the team's own, by function. The team's take precedence.
pub fn with_standard(own: OwnKeywords) -> Map<Text, Keyword> {
  // Every keyword that the team gives is used.
  claim every keyword in own { result.get(keyword.function) == keyword }

  var by_function = Map.of(standard, text => {
    keyword = Keyword.read(text) else panic("a standard keyword is misspelled")
    (keyword.function, keyword)
  })

  for at, keyword in own {
    invariant every done in own[..at] { by_function.get(done.function) == done }

    by_function[keyword.function] = keyword
  }

  by_function
}

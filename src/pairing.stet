// Finds the entry that a reworded message used to have. This only proposes: whatever it picks,
// the merge marks the translation for review and keeps the old entry.
import unicode
import ./catalog { Entries, MessageKey, Messages }
import ./placeholders
import ./rules
import ./similarity { Pattern, Similarity }

const lightly_reworded: Similarity = 700_000
const full_match: Similarity = 1_000_000

data Candidate {
  key: MessageKey,
  text: List<Char>,
  nameless_text: Text,
  is_reviewed: Bool,
  was_in_use: Bool,
}

// The translated entries whose messages aren't in the source.
pub type Predecessors { candidates: List<Candidate> }

pub fn Predecessors.new(entries: Entries, messages: Messages) -> Predecessors {
  claim every candidate in result.candidates {
    rules.is_predecessor(entries, messages, candidate.key)
  }

  var candidates = List<Candidate>()
  for key, entry in entries {
    if messages.has(key) or not entry.translation.has_text() { continue }
    candidates.push(Candidate {
      key,
      text: comparable_text(key),
      nameless_text: nameless_text_of(key),
      is_reviewed: not entry.translation.needs_review,
      was_in_use: not entry.is_retired,
    })
  }

  Predecessors { candidates }
}

// Returns the key of the closest wording, if it's close enough. Several messages may have the same
// predecessor, as when one is split by context.
pub fn Predecessors.find(self, key: MessageKey) -> MessageKey? {
  claim if result is some(found) { @candidates.any(candidate => candidate.key == found) }

  pattern = Pattern(comparable_text(key))
  nameless_text = nameless_text_of(key)
  var closest = List<Int>(), least = lightly_reworded
  for index, candidate in @candidates {
    similarity = if candidate.nameless_text == nameless_text {
      full_match
    } else {
      pattern.similarity(candidate.text, least) else continue
    }

    if similarity > least { closest.clear() }
    least = similarity
    closest.push(index)
  }

  @candidates[try closest.min_by(index => @candidates[index].drawbacks(key))].key
}

// What counts against one of several equally close candidates, most important first.
fn Candidate.drawbacks(self, key: MessageKey) -> (Bool, Bool, Bool, Bool) {
  (@key.context != key.context, @key.id != key.id, not @is_reviewed, not @was_in_use)
}

fn comparable_text(key: MessageKey) -> List<Char> { unicode.lower(key.id).char_list() }

// The names go first, since case decides what's a placeholder: %s is one, and %S isn't.
fn nameless_text_of(key: MessageKey) -> Text { unicode.lower(placeholders.without_names(key.id)) }

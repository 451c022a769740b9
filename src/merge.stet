// Brings a catalog's entries in line with the source's messages.
import ./catalog {
  Entries, Entry, Message, MessageKey, Messages, PluralCount, Translation, Wording,
}
import ./pairing { Predecessors }

// Returns the source's messages in their order, and then the retired entries in theirs.
pub fn merge(before: Entries, messages: Messages, plural_count: PluralCount) -> Entries {
  predecessors = Predecessors(before, messages)
  var merged = Entries()
  for key, message in messages {
    origin = if before.has(key) { some(key) } else { predecessors.find(key) }
    wording = Wording { key, plural: message.plural }
    merged[key] = Entry {
      message,
      translation: translation_for(wording, before, origin, plural_count),
    }
  }

  for key, entry in before {
    if not messages.has(key) and entry.translation.has_work() { merged[key] = retire(entry) }
  }

  merged
}

// Returns the translation that a message starts with. `origin` is the entry to take it from, if
// any.
fn translation_for(
  wording: Wording,
  before: Entries,
  origin: MessageKey?,
  plural_count: PluralCount,
) -> Translation {
  has_plural = wording.plural is not none
  key = origin
    else return Translation { forms: List.filled(if has_plural { plural_count } else { 1 }, "") }

  entry = before[key]
  if wording == (Wording { key, plural: entry.message.plural }) { return entry.translation }
  carry_over(key, entry, has_plural, plural_count)
}

// The notes and references go, since they describe source that's no longer there.
fn retire(entry: Entry) -> Entry {
  Entry { ..entry, message: Message { plural: entry.message.plural }, is_retired: true }
}

// Returns an entry's translation, made to fit a message with other wording.
fn carry_over(
  key: MessageKey,
  entry: Entry,
  has_plural: Bool,
  plural_count: PluralCount,
) -> Translation {
  var carried = copy entry.translation
  if has_plural {
    carried.forms.grow_to(plural_count, "")
  } else if carried.forms.size > 1 {
    carried.unused_forms.append(carried.forms.split_off(1).filter(form => not form.is_empty()))
  }

  if entry.translation.has_text() {
    // If it was never reviewed, the reviewer still needs the wording that it was first made for.
    if not carried.needs_review or carried.made_for is none {
      carried.made_for = Wording { key, plural: entry.message.plural }
    }

    carried.needs_review = true
  }

  carried
}

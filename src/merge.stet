// Brings a catalog's entries in line with the source's messages.
import ./carrying
import ./catalog { Entries, Entry, Message, MessageKey, Messages, PluralCount }
import ./pairing { Predecessors }
import ./rules

// Returns the source's messages in their order, and then the retired entries in theirs.
// `plural_count` is the header's, if it gives one.
pub fn merge(before: Entries, messages: Messages, plural_count: PluralCount?) -> Entries {
  claim rules.loses_nothing(before, result, prunes: false)
  claim rules.marks_all_doubts(before, result)
  claim rules.leaves_the_rest(before, messages, result, plural_count)
  claim rules.retires_intact(before, result)

  // A carried translation is its predecessor's, and `#|` names the wording that it was made for.
  claim rules.carries_changed_plurals(before, result, plural_count)
  claim rules.invents_nothing(before, messages, result, plural_count)
  claim follows_pairing(before, messages, result, plural_count)

  // Together these say that a second merge changes nothing.
  claim rules.is_up_to_date(result, messages)
  claim rules.fits_header(result, plural_count)
  claim rules.all_flagged_and_marked(result)
  claim if rules.is_up_to_date(before, messages)
      and rules.fits_header(before, plural_count)
      and rules.all_flagged_and_marked(before) {
    result == before
  }

  predecessors = Predecessors(before, messages)
  var merged = Entries()
  for key, message in messages {
    invariant every done, wanted in messages {
      _rest.has(done)
        or (merged.get(done) is some(now)
          and is_merged(done, before.get(done), wanted, now, plural_count))
    }

    invariant follows_pairing(before, messages, merged, plural_count)

    wording = message.wording(key)
    translation = match before.get(key) {
      some(entry) => carrying.from_own_entry(entry, wording, plural_count)
      none => carrying.from_predecessor(before, predecessors.find(key), wording, plural_count)
    }

    merged[key] = Entry { message, translation }
  }

  for key, entry in before {
    invariant every done, now in merged {
      messages.has(done) or (before.get(done) is some(was) and is_retired_from(was, now))
    }

    invariant every done, wanted in messages {
      merged.get(done) is some(now) and is_merged(done, before.get(done), wanted, now, plural_count)
    }

    invariant every done, was in before {
      _rest.has(done) or merged.has(done) or rules.is_untouched(was.translation)
    }

    invariant follows_pairing(before, messages, merged, plural_count)

    if not messages.has(key) and entry.translation.has_work() { merged[key] = retire(entry) }
  }

  merged
}

// Each new entry starts from the predecessor that was found for it.
spec fn follows_pairing(
  before: Entries,
  messages: Messages,
  merged: Entries,
  count: PluralCount?,
) -> Bool {
  every key, now in merged {
    if not before.has(key) {
      predecessor = Predecessors(before, messages).find(key)
      rules.starts_from(before, predecessor, now.translation, rules.wording_of(key, now), count)
        and (if predecessor is some(origin) { rules.is_predecessor(before, messages, origin) })
    }
  }
}

// What the rules ask of the entry for one of the source's messages.
spec fn is_merged(
  key: MessageKey,
  before: Entry?,
  message: Message,
  now: Entry,
  count: PluralCount?,
) -> Bool {
  wording = rules.wording_of(key, now)
  now.message == message
    and not now.is_retired
    and rules.fits(now.translation, wording, count)
    and rules.is_flagged_and_marked(wording, now.translation)
    and match before {
      some(was) => carrying.is_fair_translation(was, wording, now.translation, count)
      none => now.translation.needs_review or rules.is_blank(now.translation)
    }
}

spec fn is_retired_from(was: Entry, now: Entry) -> Bool {
  rules.is_properly_retired(now)
    and now.translation == was.translation
    and now.message.plural == was.message.plural
}

// The notes and references go, since they describe source that's no longer there.
fn retire(entry: Entry) -> Entry {
  Entry { ..entry, message: Message { plural: entry.message.plural }, is_retired: true }
}

// Brings a catalog's entries in line with the source's messages.
import ./catalog {
  Entries, Entry, Message, MessageKey, Messages, PluralCount, Translation, Wording,
}
import ./faults
import ./pairing { Predecessors }
import ./renaming
import ./rules
import ./style_flags

// Gettext assumes English's two forms if the header doesn't say.
const assumed_plural_count = 2

// Returns the source's messages in their order, and then the retired entries in theirs.
// `plural_count` is the header's, if it gives one.
pub fn merge(before: Entries, messages: Messages, plural_count: PluralCount?) -> Entries {
  claim rules.loses_nothing(before, result, prunes: false)
  claim rules.marks_all_doubts(before, result)
  claim rules.leaves_the_rest(before, messages, result, plural_count)
  claim rules.retires_intact(before, result)

  // A carried translation is its predecessor's, and `#|` names the wording that it was made for.
  claim rules.carries_changed_plurals(before, result, plural_count)
  claim rules.invents_nothing(before, messages, result, plural_count)
  claim every key, now in result {
    if not before.has(key) {
      predecessor = Predecessors(before, messages).find(key)
      rules.starts_from(
        before,
        predecessor,
        now.translation,
        rules.wording_of(key, now),
        plural_count,
      ) and (if predecessor is some(origin) { rules.is_predecessor(before, messages, origin) })
    }
  }

  // Together these say that a second merge changes nothing.
  claim rules.is_up_to_date(result, messages)
  claim rules.fits_header(result, plural_count)
  claim rules.all_flagged_and_marked(result)
  claim if rules.is_up_to_date(before, messages)
      and rules.fits_header(before, plural_count)
      and rules.all_flagged_and_marked(before) {
    result == before
  }

  predecessors = Predecessors(before, messages)
  var merged = Entries()
  for key, message in messages {
    invariant every done, wanted in messages {
      _rest.has(done)
        or (merged.get(done) is some(now)
          and is_merged(done, before.get(done), wanted, now, plural_count))
    }

    // Each new entry so far comes from its own predecessor.
    invariant every done, now in merged {
      if not before.has(done) {
        rules.starts_from(
          before,
          predecessors.find(done),
          now.translation,
          rules.wording_of(done, now),
          plural_count,
        )
      }
    }

    origin = if before.has(key) { some(key) } else { predecessors.find(key) }
    wording = message.wording(key)
    merged[key] = Entry {
      message,
      translation: translation_for(wording, before, origin, plural_count),
    }
  }

  for key, entry in before {
    invariant every done, now in merged {
      messages.has(done) or (before.get(done) is some(was) and is_retired_from(was, now))
    }

    invariant every done, wanted in messages {
      merged.get(done) is some(now) and is_merged(done, before.get(done), wanted, now, plural_count)
    }

    invariant every done, was in before {
      _rest.has(done) or merged.has(done) or rules.is_untouched(was.translation)
    }

    invariant every done, now in merged {
      if not before.has(done) {
        rules.starts_from(
          before,
          predecessors.find(done),
          now.translation,
          rules.wording_of(done, now),
          plural_count,
        )
      }
    }

    if not messages.has(key) and entry.translation.has_work() { merged[key] = retire(entry) }
  }

  merged
}

// What the rules ask of the entry for one of the source's messages.
spec fn is_merged(
  key: MessageKey,
  before: Entry?,
  message: Message,
  now: Entry,
  count: PluralCount?,
) -> Bool {
  now.message == message
    and not now.is_retired
    and is_fair_translation(before, rules.wording_of(key, now), now.translation, count)
    and rules.fits(now.translation, rules.wording_of(key, now), count)
    and rules.is_flagged_and_marked(rules.wording_of(key, now), now.translation)
}

spec fn is_fair_translation(
  before: Entry?,
  wording: Wording,
  now: Translation,
  count: PluralCount?,
) -> Bool {
  is_marked = now.needs_review or rules.is_blank(now)
  match before {
    none => is_marked
    some(was) if was.message.plural == wording.plural =>
      rules.is_only_checked(was.translation, now, wording, count)
    some(was) => is_marked
      and rules.is_carried(was.translation, rules.wording_of(wording.key, was), now, wording, count)
  }
}

spec fn is_retired_from(was: Entry, now: Entry) -> Bool {
  rules.is_properly_retired(now)
    and now.translation == was.translation
    and now.message.plural == was.message.plural
}

// Returns the translation that a message starts with. `origin` is the entry to take it from, if
// any.
fn translation_for(
  wording: Wording,
  before: Entries,
  origin: MessageKey?,
  plural_count: PluralCount?,
) -> Translation {
  claim if origin == wording.key or not before.has(wording.key) {
    is_fair_translation(before.get(wording.key), wording, result, plural_count)
  }

  claim if origin != wording.key {
    rules.starts_from(before, origin, result, wording, plural_count)
  }

  claim rules.fits(result, wording, plural_count)
  claim rules.is_flagged_and_marked(wording, result)

  form_count = if wording.plural is none { 1 } else { plural_count else assumed_plural_count }
  key = origin else return guard_forms(wording, Translation { forms: List.filled(form_count, "") })

  entry = before[key]
  earlier = entry.message.wording(key)
  translation = if wording == earlier {
    entry.translation
  } else if key == wording.key {
    // It isn't renamed, since no copy would remain of what the translator wrote.
    carry_over(entry.translation, earlier, wording, plural_count)
  } else {
    carry_over(
      renaming.renamed_copy(entry.translation, earlier, wording),
      earlier,
      wording,
      plural_count,
    )
  }

  checked = fit_and_guard(wording, translation, plural_count)
  proof if key != wording.key {
    stays_carried(
      renaming.renamed_copy(entry.translation, earlier, wording),
      earlier,
      translation,
      checked,
      wording,
      plural_count,
    )
  }

  checked
}

// Fitting and guarding a carried translation undo nothing that carrying it did.
proof fn stays_carried(
  was: Translation,
  earlier: Wording,
  carried: Translation,
  now: Translation,
  wording: Wording,
  count: PluralCount?,
) {
  require rules.is_only_checked(carried, now, wording, count)
  claim if rules.is_carried(was, earlier, carried, wording, count) {
    rules.is_carried(was, earlier, now, wording, count)
  }
}

fn fit_and_guard(
  wording: Wording,
  translation: Translation,
  plural_count: PluralCount?,
) -> Translation {
  claim rules.is_only_checked(translation, result, wording, plural_count)
  claim rules.fits(result, wording, plural_count)
  claim rules.is_flagged_and_marked(wording, result)
  claim if rules.is_blank(translation) { rules.is_blank(result) }

  if wording.plural is not none and plural_count is some(count) {
    return guard_forms(wording, fit(translation, wording, count))
  }

  guard_forms(wording, translation)
}

// Returns a plural translation with the header's number of forms, or as near as its text allows.
fn fit(translation: Translation, wording: Wording, count: PluralCount) -> Translation {
  proved require wording.plural is not none
  claim rules.keeps_work(translation, result, wording)
  claim rules.fits(result, wording, count)
  claim if translation.forms.size == count {
    result == translation
  } else if translation.needs_review or rules.is_blank(translation) {
    result == Translation { ..translation, forms: result.forms }
  } else {
    result == Translation { ..translation, forms: result.forms, needs_review: true, made_for: none }
  }

  if translation.forms.size == count { return translation }

  var fitted = copy translation
  fitted.forms.grow_to(count, "")
  while fitted.forms.size > count and fitted.forms.last() == "" { _ = fitted.forms.pop() }

  if translation.has_text() { mark_for_review(edit fitted) }
  fitted
}

// Returns the translation of an entry in use, with the flags that it needs and a mark for any
// faulty form, or for a blank one beside text.
fn guard_forms(wording: Wording, take translation: Translation) -> Translation {
  spec was = old translation
  claim if rules.could_crash(wording, was) and not was.needs_review {
    not rules.is_blank(was)
      and result == Translation { ..was, flags: result.flags, needs_review: true, made_for: none }
  } else {
    result == Translation { ..was, flags: result.flags }
  }

  claim rules.other_flags(result.flags) == rules.other_flags(was.flags)
  claim rules.flags_suit_same_wording(wording, was.flags, result.flags)
  claim if rules.flags_need_no_change(wording, was.flags) { result.flags == was.flags }
  claim rules.is_flagged_and_marked(wording, result)

  translation.flags = style_flags.updated(wording, translation.flags)
  if translation.is_partial() or faults.has_faulty_form(wording, translation) {
    mark_for_review(edit translation)
  }

  translation
}

// Marks a translation whose forms are in doubt.
fn mark_for_review(edit translation: Translation) {
  if translation.needs_review { return }
  translation.needs_review = true
  translation.made_for = none  // It's from a finished review, and the wording isn't in doubt.
}

// The notes and references go, since they describe source that's no longer there.
fn retire(entry: Entry) -> Entry {
  Entry { ..entry, message: Message { plural: entry.message.plural }, is_retired: true }
}

// Returns a translation of the earlier wording, made to fit a message with other wording.
fn carry_over(
  translation: Translation,
  earlier: Wording,
  wording: Wording,
  plural_count: PluralCount?,
) -> Translation {
  claim rules.is_carried(translation, earlier, result, wording, plural_count)
  claim result.needs_review or rules.is_blank(result)

  var carried = copy translation
  carried.flags = style_flags.carried(wording, carried.flags)
  if wording.plural is not none {
    carried.forms.grow_to(plural_count else assumed_plural_count, "")
  } else if carried.forms.size > 1 {
    carried.unused_forms.append(carried.forms.split_off(1).filter(form => not form.is_empty()))
  }

  if translation.has_text() {
    // If it was never reviewed, the reviewer still needs the wording that it was first made for.
    if not carried.needs_review or carried.made_for is none { carried.made_for = earlier }

    carried.needs_review = true
  }

  carried
}

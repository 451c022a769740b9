// Gives each message its translation, which may be carried over from other wording.
import ./catalog { Entries, Entry, MessageKey, PluralCount, Translation, Wording }
import ./fitting { fit }
import ./renaming
import ./rules

// Returns the translation for a message that already has an entry, though its plural may differ.
pub fn from_own_entry(entry: Entry, wording: Wording, plural_count: PluralCount?) -> Translation {
  claim is_fair_translation(entry, wording, result, plural_count)
  claim rules.fits(result, wording, plural_count)
  claim rules.is_flagged_and_marked(wording, result)

  if entry.message.plural == wording.plural {
    return fit(entry.translation, wording, plural_count, is_new_wording: false)
  }

  // It isn't renamed, since no copy would remain of what the translator wrote.
  carry_over(entry.translation, entry.message.wording(wording.key), wording, plural_count)
}

// Returns the translation for a message that has no entry, which is blank if it has no predecessor.
pub fn from_predecessor(
  before: Entries,
  predecessor: MessageKey?,
  wording: Wording,
  plural_count: PluralCount?,
) -> Translation {
  claim rules.starts_from(before, predecessor, result, wording, plural_count)
  claim result.needs_review or rules.is_blank(result)
  claim rules.fits(result, wording, plural_count)
  claim rules.is_flagged_and_marked(wording, result)

  key = predecessor else return fit(Translation {}, wording, plural_count, is_new_wording: true)
  entry = before[key]
  earlier = entry.message.wording(key)
  renamed = renaming.renamed_copy(entry.translation, earlier, wording)
  carry_over(renamed, earlier, wording, plural_count)
}

// Returns a translation of the earlier wording, marked for review and fitted to the new one.
fn carry_over(
  take translation: Translation,
  earlier: Wording,
  wording: Wording,
  plural_count: PluralCount?,
) -> Translation {
  claim rules.is_carried(old translation, earlier, result, wording, plural_count)
  claim result.needs_review or rules.is_blank(result)
  claim rules.fits(result, wording, plural_count)
  claim rules.is_flagged_and_marked(wording, result)

  if translation.has_text() {
    // If it was never reviewed, the reviewer still needs the wording that it was first made for.
    if not translation.needs_review or translation.made_for is none {
      translation.made_for = earlier
    }

    translation.needs_review = true
  }

  fit(translation, wording, plural_count, is_new_wording: true)
}

// What the rules ask of the translation for a message that had the entry `was`.
pub spec fn is_fair_translation(
  was: Entry,
  wording: Wording,
  now: Translation,
  count: PluralCount?,
) -> Bool {
  earlier = rules.wording_of(wording.key, was)
  if earlier == wording {
    rules.is_only_checked(was.translation, now, wording, count)
  } else {
    (now.needs_review or rules.is_blank(now))
      and rules.is_carried(was.translation, earlier, now, wording, count)
  }
}

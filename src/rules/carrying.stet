// What a new or reworded message gets, and that it's marked for review.
part of rules

// A translation that isn't marked for review was already there, unmarked, for the very same
// wording. Only the flags for its styles may differ.
pub spec fn marks_all_doubts(before: Entries, after: Entries) -> Bool {
  every key, now in after {
    now.translation.needs_review
      or is_blank(now.translation)
      or (before.get(key) is some(was)
        and was.message.plural == now.message.plural
        and was.translation == (Translation { ..now.translation, flags: was.translation.flags })
        and other_flags(was.translation.flags) == other_flags(now.translation.flags))
  }
}

// A message whose plural has changed, come or gone gets its own old translation.
pub spec fn carries_changed_plurals(before: Entries, after: Entries, count: PluralCount?) -> Bool {
  every key, now in after {
    if before.get(key) is some(was) and was.message.plural != now.message.plural {
      is_carried(
        was.translation,
        wording_of(key, was),
        now.translation,
        wording_of(key, now),
        count,
      )
    }
  }
}

// However messages are paired, a new entry is empty or has the work of one that was replaced.
pub spec fn invents_nothing(
  before: Entries,
  messages: Messages,
  after: Entries,
  count: PluralCount?,
) -> Bool {
  every key, now in after {
    before.has(key)
      or starts_from(before, none, now.translation, wording_of(key, now), count)
      or any origin, was in before {
        is_predecessor(before, messages, origin)
          and is_copied(
            was.translation,
            wording_of(origin, was),
            now.translation,
            wording_of(key, now),
            count,
          )
      }
  }
}

// A message with no entry gets its predecessor's translation, or an empty one if it has none.
pub spec fn starts_from(
  before: Entries,
  predecessor: MessageKey?,
  now: Translation,
  wording: Wording,
  count: PluralCount?,
) -> Bool {
  match predecessor {
    none => is_untouched(now)
      and flags_suit_new_wording(wording, now.flags)
      and other_flags(now.flags).size == 0
      and not now.needs_review
      and now.made_for is none
    some(origin) => before.get(origin) is some(was)
      and is_copied(was.translation, wording_of(origin, was), now, wording, count)
  }
}

// An entry that a reworded message may take its translation from.
pub spec fn is_predecessor(before: Entries, messages: Messages, key: MessageKey) -> Bool {
  before.get(key) is some(was) and not is_blank(was.translation) and not messages.has(key)
}

// A new message has its predecessor's work, once any renaming has been followed.
spec fn is_copied(
  was: Translation,
  earlier: Wording,
  now: Translation,
  wording: Wording,
  count: PluralCount?,
) -> Bool {
  is_carried(renaming.renamed_copy(was, earlier, wording), earlier, now, wording, count)
}

// `now` has the work of `was`, which was for the earlier wording. If that has any text, it's marked
// for review, and names the wording that the text was made for. A plural only loses blank forms to
// fit the header.
pub spec fn is_carried(
  was: Translation,
  earlier: Wording,
  now: Translation,
  wording: Wording,
  count: PluralCount?,
) -> Bool {
  is_still_doubtful = was.needs_review and was.made_for is not none
  keeps_work(was, now, wording)
    and flags_suit_new_wording(wording, now.flags)
    and (if wording.plural is not none and count is none { now.forms.size >= was.forms.size })
    and (is_blank(was)
      or (now.needs_review
        and if is_still_doubtful { now.made_for == was.made_for } else { now.made_for == earlier }))
}

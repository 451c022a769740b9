// The rules of NOTES.md, as the other modules' claims use them. They call none of the code that
// they judge. Those about placeholders build on `read_both`, `is_used_by`, `matches` and
// `renamed_copy`, which are checked in their own modules.
part rules/flags, rules/header, rules/pruning

import ./catalog {
  Catalog, Entries, Entry, Message, MessageKey, Messages, PluralCount, Translation, Wording,
}
import ./faults
import ./placeholders { Style }
import ./renaming

pub spec fn wording_of(key: MessageKey, entry: Entry) -> Wording {
  Wording { key, plural: entry.message.plural }
}

pub spec fn is_blank(translation: Translation) -> Bool {
  every form in translation.forms { form == "" }
}

pub spec fn is_untouched(translation: Translation) -> Bool {
  is_blank(translation) and translation.unused_forms.size == 0 and translation.comments.size == 0
}

// Everything that a translator wrote in `was` is still in `now`, whose message has this wording.
pub spec fn keeps_work(was: Translation, now: Translation, wording: Wording) -> Bool {
  now.comments == was.comments
    and other_flags(now.flags) == other_flags(was.flags)
    and (now.needs_review or not was.needs_review)
    and keeps_forms(was, now, wording)
    and (every form in was.forms {
      form == "" or now.forms.has(form) or now.unused_forms.has(form)
    })
}

// A form's position says which numbers it's shown for, so it stays there. Only a message with no
// plural gives up any that have text, and no message gives up its first.
spec fn keeps_forms(was: Translation, now: Translation, wording: Wording) -> Bool {
  kept = min(was.forms.size, now.forms.size)
  may_shrink = if wording.plural is none {
    kept == 1
  } else {
    kept >= 1 and every form in was.forms[kept..] { form == "" }
  }

  (kept == was.forms.size or may_shrink)
    and now.forms[..kept] == was.forms[..kept]
    and (every form in now.forms[kept..] { form == "" })
    and now.unused_forms == was.unused_forms + was.forms[kept..].filter(form => form != "")
}

// No translation is lost. Each stays under the message that it was for, unless the run prunes and
// it's in the entries that replaced that message.
pub spec fn loses_nothing(before: Entries, after: Entries, prunes: Bool) -> Bool {
  every key, was in before {
    is_untouched(was.translation)
      or (after.get(key) is some(now)
        and keeps_work(was.translation, now.translation, wording_of(key, now)))
      or (prunes and not after.has(key) and is_fully_replaced(key, was, after))
  }
}

// A translation that isn't marked for review was already there, unmarked, for the very same
// wording. Only the flags for its styles may differ.
pub spec fn marks_all_doubts(before: Entries, after: Entries) -> Bool {
  every key, now in after {
    now.translation.needs_review
      or is_blank(now.translation)
      or (before.get(key) is some(was)
        and was.message.plural == now.message.plural
        and was.translation == (Translation { ..now.translation, flags: was.translation.flags })
        and other_flags(was.translation.flags) == other_flags(now.translation.flags))
  }
}

// A message whose wording is the same keeps its translation, apart from fitting it to the header
// and updating its flags and its mark.
pub spec fn leaves_the_rest(
  before: Entries,
  messages: Messages,
  after: Entries,
  count: PluralCount?,
) -> Bool {
  every key, message in messages {
    if before.get(key) is some(was) and was.message.plural == message.plural {
      after.get(key) is some(now)
        and is_only_checked(was.translation, now.translation, wording_of(key, was), count)
    }
  }
}

// A translation stays as it is, so that no review is wasted, unless it has the wrong number of
// forms, or a faulty or blank one. Then any text needs review, and a new mark names no earlier
// wording. Its flags only change if they're wrong, and that's no reason for a mark.
pub spec fn is_only_checked(
  was: Translation,
  now: Translation,
  wording: Wording,
  count: PluralCount?,
) -> Bool {
  is_misfit = wording.plural is not none and count is some(wanted) and was.forms.size != wanted
  is_newly_marked =
    not was.needs_review and not is_blank(was) and (is_misfit or could_crash(wording, was))
  keeps_work(was, now, wording)
    and (is_misfit or (now.forms == was.forms and now.unused_forms == was.unused_forms))
    and flags_suit_same_wording(wording, was.flags, now.flags)
    and (if flags_need_no_change(wording, was.flags) { now.flags == was.flags })
    and now.needs_review == (was.needs_review or is_newly_marked)
    and if is_newly_marked { now.made_for is none } else { now.made_for == was.made_for }
}

// An entry that a reworded message may take its translation from.
pub spec fn is_predecessor(before: Entries, messages: Messages, key: MessageKey) -> Bool {
  before.get(key) is some(was) and not is_blank(was.translation) and not messages.has(key)
}

// `now` has the work of `was`, which was for the earlier wording. If that has any text, it's marked
// for review, and names the wording that the text was made for. A plural only loses blank forms to
// fit the header.
pub spec fn is_carried(
  was: Translation,
  earlier: Wording,
  now: Translation,
  wording: Wording,
  count: PluralCount?,
) -> Bool {
  is_still_doubtful = was.needs_review and was.made_for is not none
  keeps_work(was, now, wording)
    and flags_suit_new_wording(wording, now.flags)
    and (if wording.plural is not none and count is none { now.forms.size >= was.forms.size })
    and (is_blank(was)
      or (now.needs_review
        and if is_still_doubtful { now.made_for == was.made_for } else { now.made_for == earlier }))
}

// A new message has its predecessor's work, once any renaming has been followed.
spec fn is_copied(
  was: Translation,
  earlier: Wording,
  now: Translation,
  wording: Wording,
  count: PluralCount?,
) -> Bool {
  is_carried(renaming.renamed_copy(was, earlier, wording), earlier, now, wording, count)
}

// A message whose plural has changed, come or gone gets its own old translation.
pub spec fn carries_changed_plurals(before: Entries, after: Entries, count: PluralCount?) -> Bool {
  every key, now in after {
    if before.get(key) is some(was) and was.message.plural != now.message.plural {
      is_carried(
        was.translation,
        wording_of(key, was),
        now.translation,
        wording_of(key, now),
        count,
      )
    }
  }
}

// A message with no entry gets its predecessor's translation, or an empty one if it has none.
pub spec fn starts_from(
  before: Entries,
  predecessor: MessageKey?,
  now: Translation,
  wording: Wording,
  count: PluralCount?,
) -> Bool {
  match predecessor {
    none => is_untouched(now)
      and flags_suit_new_wording(wording, now.flags)
      and other_flags(now.flags).size == 0
      and not now.needs_review
      and now.made_for is none
    some(origin) => before.get(origin) is some(was)
      and is_copied(was.translation, wording_of(origin, was), now, wording, count)
  }
}

// However messages are paired, a new entry is empty or has the work of one that was replaced.
pub spec fn invents_nothing(
  before: Entries,
  messages: Messages,
  after: Entries,
  count: PluralCount?,
) -> Bool {
  every key, now in after {
    before.has(key)
      or starts_from(before, none, now.translation, wording_of(key, now), count)
      or any origin, was in before {
        is_predecessor(before, messages, origin)
          and is_copied(
            was.translation,
            wording_of(origin, was),
            now.translation,
            wording_of(key, now),
            count,
          )
      }
  }
}

// Retiring an entry changes nothing in its translation, nor the plural that it was made for.
pub spec fn retires_intact(before: Entries, after: Entries) -> Bool {
  every key, now in after {
    if now.is_retired {
      before.get(key) is some(was)
        and now.translation == was.translation
        and now.message.plural == was.message.plural
    }
  }
}

pub spec fn is_properly_retired(entry: Entry) -> Bool {
  entry.is_retired
    and not is_untouched(entry.translation)
    and entry.message.notes.size == 0
    and entry.message.references.size == 0
}

// Every message has an entry that's in use, and every other entry is retired.
pub spec fn is_up_to_date(entries: Entries, messages: Messages) -> Bool {
  (every key, message in messages {
    entries.get(key) is some(entry) and entry.message == message and not entry.is_retired
  }) and (every key, entry in entries { messages.has(key) or is_properly_retired(entry) })
}

// Every plural entry in use has the header's number of forms, if it gives one. It may only have
// more if the last has text, and then it's marked for review.
pub spec fn fits_header(entries: Entries, count: PluralCount?) -> Bool {
  every key, entry in entries {
    entry.is_retired or fits(entry.translation, wording_of(key, entry), count)
  }
}

pub spec fn fits(translation: Translation, wording: Wording, count: PluralCount?) -> Bool {
  forms = translation.forms
  if wording.plural is not none and count is some(wanted) {
    forms.size == wanted
      or (forms.size > wanted and forms[forms.size - 1] != "" and translation.needs_review)
  }
}

// An application shows the forms of an entry that's in use, has text and isn't marked for review.
// Whichever of them it asks for, it never gets an empty text.
pub spec fn shows_no_blank_form(entries: Entries) -> Bool {
  every _, entry in entries {
    entry.is_retired
      or entry.translation.needs_review
      or is_blank(entry.translation)
      or every form in entry.translation.forms { form != "" }
  }
}

pub spec fn has_faulty_form(wording: Wording, translation: Translation) -> Bool {
  opaque
  has_fault_in(wording, translation, :percent) or has_fault_in(wording, translation, :brace)
}

pub spec fn has_fault_in(wording: Wording, translation: Translation, style: Style) -> Bool {
  has_style(wording, translation.flags, style)
    and any form in translation.forms { form != "" and not faults.matches(style, wording, form) }
}

// A form is faulty, or is blank though another has text.
pub spec fn could_crash(wording: Wording, translation: Translation) -> Bool {
  has_faulty_form(wording, translation) or (translation.forms.has("") and not is_blank(translation))
}

pub spec fn is_flagged_and_marked(wording: Wording, translation: Translation) -> Bool {
  flags_need_no_change(wording, translation.flags)
    and (translation.needs_review or not could_crash(wording, translation))
}

// Every entry in use has just the flags that it needs, and is marked for review if it could
// crash the application.
pub spec fn all_flagged_and_marked(entries: Entries) -> Bool {
  every key, entry in entries {
    entry.is_retired or is_flagged_and_marked(wording_of(key, entry), entry.translation)
  }
}

// All that an update owes the translators of a catalog. `count` is the number of plural forms that
// its header gives, if any.
pub spec fn is_faithful(
  before: Catalog,
  messages: Messages,
  after: Catalog,
  count: PluralCount?,
  prunes: Bool,
) -> Bool {
  loses_nothing(before.entries, after.entries, prunes)
    and marks_all_doubts(before.entries, after.entries)
    and leaves_the_rest(before.entries, messages, after.entries, count)
    and invents_nothing(before.entries, messages, after.entries, count)
    and retires_intact(before.entries, after.entries)
    and carries_changed_plurals(before.entries, after.entries, count)
    and (if before.header is some(was) { after.header is some(now) and keeps_header(was, now) })
    and after.closing_comments == before.closing_comments
}

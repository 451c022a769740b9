// What a run keeps of the translators' work.
part of rules

// No translation is lost. Each stays under the message that it was for, unless the run prunes and
// it's in the entries that replaced that message.
pub spec fn loses_nothing(before: Entries, after: Entries, prunes: Bool) -> Bool {
  every key, was in before {
    is_untouched(was.translation)
      or (after.get(key) is some(now)
        and keeps_work(was.translation, now.translation, wording_of(key, now)))
      or (prunes and not after.has(key) and is_fully_replaced(key, was, after))
  }
}

// Everything that a translator wrote in `was` is still in `now`, whose message has this wording.
pub spec fn keeps_work(was: Translation, now: Translation, wording: Wording) -> Bool {
  now.comments == was.comments
    and other_flags(now.flags) == other_flags(was.flags)
    and (now.needs_review or not was.needs_review)
    and keeps_forms(was, now, wording)
    and (every form in was.forms {
      form == "" or now.forms.has(form) or now.unused_forms.has(form)
    })
}

// A form's position says which numbers it's shown for, so it stays there. Only a message with no
// plural gives up any that have text, and no message gives up its first.
spec fn keeps_forms(was: Translation, now: Translation, wording: Wording) -> Bool {
  kept = min(was.forms.size, now.forms.size)
  may_shrink = if wording.plural is none {
    kept == 1
  } else {
    kept >= 1 and every form in was.forms[kept..] { form == "" }
  }

  (kept == was.forms.size or may_shrink)
    and now.forms[..kept] == was.forms[..kept]
    and (every form in now.forms[kept..] { form == "" })
    and now.unused_forms == was.unused_forms + was.forms[kept..].filter(form => form != "")
}

// Retiring an entry changes nothing in its translation, nor the plural that it was made for.
pub spec fn retires_intact(before: Entries, after: Entries) -> Bool {
  every key, now in after {
    if now.is_retired {
      before.get(key) is some(was)
        and now.translation == was.translation
        and now.message.plural == was.message.plural
    }
  }
}

// A message whose wording is the same keeps its translation, apart from fitting it to the header
// and updating its flags and its mark.
pub spec fn leaves_the_rest(
  before: Entries,
  messages: Messages,
  after: Entries,
  count: PluralCount?,
) -> Bool {
  every key, message in messages {
    if before.get(key) is some(was) and was.message.plural == message.plural {
      after.get(key) is some(now)
        and is_only_checked(was.translation, now.translation, wording_of(key, was), count)
    }
  }
}

// A translation stays as it is, so that no review is wasted, unless it has the wrong number of
// forms, or a faulty or blank one. Then any text needs review, and a new mark names no earlier
// wording. Its flags only change if they're wrong, and that's no reason for a mark.
pub spec fn is_only_checked(
  was: Translation,
  now: Translation,
  wording: Wording,
  count: PluralCount?,
) -> Bool {
  is_misfit = wording.plural is not none and count is some(wanted) and was.forms.size != wanted
  is_newly_marked =
    not was.needs_review and not is_blank(was) and (is_misfit or could_crash(wording, was))
  keeps_work(was, now, wording)
    and (is_misfit or (now.forms == was.forms and now.unused_forms == was.unused_forms))
    and flags_suit_same_wording(wording, was.flags, now.flags)
    and (if flags_need_no_change(wording, was.flags) { now.flags == was.flags })
    and now.needs_review == (was.needs_review or is_newly_marked)
    and if is_newly_marked { now.made_for is none } else { now.made_for == was.made_for }
}

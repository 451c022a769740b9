// How many forms an entry in use has, and which forms have it marked for review.
part of rules

// Every plural entry in use has the header's number of forms, if it gives one. It may only have
// more if the last has text, and then it's marked for review.
pub spec fn fits_header(entries: Entries, count: PluralCount?) -> Bool {
  every key, entry in entries {
    entry.is_retired or fits(entry.translation, wording_of(key, entry), count)
  }
}

pub spec fn fits(translation: Translation, wording: Wording, count: PluralCount?) -> Bool {
  forms = translation.forms
  if wording.plural is not none and count is some(wanted) {
    forms.size == wanted
      or (forms.size > wanted and forms[forms.size - 1] != "" and translation.needs_review)
  }
}

// Every entry in use has just the flags that it needs, and is marked for review if it could
// crash the application.
pub spec fn all_flagged_and_marked(entries: Entries) -> Bool {
  every key, entry in entries {
    entry.is_retired or is_flagged_and_marked(wording_of(key, entry), entry.translation)
  }
}

pub spec fn is_flagged_and_marked(wording: Wording, translation: Translation) -> Bool {
  flags_need_no_change(wording, translation.flags)
    and (translation.needs_review or not could_crash(wording, translation))
}

// A form is faulty, or is blank though another has text.
pub spec fn could_crash(wording: Wording, translation: Translation) -> Bool {
  has_faulty_form(wording, translation) or (translation.forms.has("") and not is_blank(translation))
}

pub spec fn has_faulty_form(wording: Wording, translation: Translation) -> Bool {
  opaque
  has_fault_in(wording, translation, :percent) or has_fault_in(wording, translation, :brace)
}

pub spec fn has_fault_in(wording: Wording, translation: Translation, style: Style) -> Bool {
  has_style(wording, translation.flags, style)
    and any form in translation.forms { form != "" and not faults.matches(style, wording, form) }
}

// An application shows the forms of an entry that's in use, has text and isn't marked for review.
// Whichever of them it asks for, it never gets an empty text.
pub spec fn shows_no_blank_form(entries: Entries) -> Bool {
  every _, entry in entries {
    entry.is_retired
      or entry.translation.needs_review
      or is_blank(entry.translation)
      or every form in entry.translation.forms { form != "" }
  }
}

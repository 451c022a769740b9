// Gives a translation the number of forms, the flags and any mark for review that it needs.
import ./catalog { PluralCount, Translation, Wording }
import ./faults
import ./rules
import ./style_flags

pub fn fit_and_guard(
  wording: Wording,
  translation: Translation,
  plural_count: PluralCount?,
) -> Translation {
  claim rules.is_only_checked(translation, result, wording, plural_count)
  claim rules.fits(result, wording, plural_count)
  claim rules.is_flagged_and_marked(wording, result)
  claim if rules.is_blank(translation) { rules.is_blank(result) }

  if wording.plural is not none and plural_count is some(count) {
    return guard_forms(wording, fit(translation, wording, count))
  }

  guard_forms(wording, translation)
}

// Returns a plural translation with the header's number of forms, or as near as its text allows.
fn fit(translation: Translation, wording: Wording, count: PluralCount) -> Translation {
  proved require wording.plural is not none
  claim rules.keeps_work(translation, result, wording)
  claim rules.fits(result, wording, count)
  claim if translation.forms.size == count {
    result == translation
  } else if translation.needs_review or rules.is_blank(translation) {
    result == Translation { ..translation, forms: result.forms }
  } else {
    result == Translation { ..translation, forms: result.forms, needs_review: true, made_for: none }
  }

  if translation.forms.size == count { return translation }

  var fitted = copy translation
  fitted.forms.grow_to(count, "")
  while fitted.forms.size > count and fitted.forms.last() == "" { _ = fitted.forms.pop() }

  if translation.has_text() { mark_for_review(edit fitted) }
  fitted
}

// Returns the translation of an entry in use, with the flags that it needs and a mark for any
// faulty form, or for a blank one beside text.
pub fn guard_forms(wording: Wording, take translation: Translation) -> Translation {
  spec was = old translation
  claim if rules.could_crash(wording, was) and not was.needs_review {
    not rules.is_blank(was)
      and result == Translation { ..was, flags: result.flags, needs_review: true, made_for: none }
  } else {
    result == Translation { ..was, flags: result.flags }
  }

  claim rules.other_flags(result.flags) == rules.other_flags(was.flags)
  claim rules.flags_suit_same_wording(wording, was.flags, result.flags)
  claim if rules.flags_need_no_change(wording, was.flags) { result.flags == was.flags }
  claim rules.is_flagged_and_marked(wording, result)

  translation.flags = style_flags.updated(wording, translation.flags)
  if translation.is_partial() or faults.has_faulty_form(wording, translation) {
    mark_for_review(edit translation)
  }

  translation
}

// Marks a translation whose forms are in doubt.
fn mark_for_review(edit translation: Translation) {
  if translation.needs_review { return }
  translation.needs_review = true
  translation.made_for = none  // It's from a finished review, and the wording isn't in doubt.
}

// Gives a translation the number of forms, the flags and any mark for review that it needs.
import ./catalog { PluralCount, Translation, Wording }
import ./faults
import ./rules
import ./style_flags

// Gettext assumes English's two forms if the header doesn't say.
const assumed_plural_count = 2

// Returns the translation for an entry in use. `is_new_wording` says that it comes from other
// wording, or from nowhere, and `plural_count` is the header's, if it gives one.
pub fn fit(
  take translation: Translation,
  wording: Wording,
  plural_count: PluralCount?,
  is_new_wording: Bool,
) -> Translation {
  spec was = old translation
  claim rules.fits(result, wording, plural_count)
  claim rules.is_flagged_and_marked(wording, result)
  claim rules.keeps_work(was, result, wording)
  claim if rules.is_blank(was) { rules.is_blank(result) }
  claim if was.needs_review or rules.is_blank(was) {
    result.needs_review == was.needs_review and result.made_for == was.made_for
  }

  claim if is_new_wording {
    rules.flags_suit_new_wording(wording, result.flags)
      and if wording.plural is not none and plural_count is none {
        result.forms.size >= was.forms.size
      }
  } else {
    rules.is_only_checked(was, result, wording, plural_count)
  }

  count = form_count(translation, wording, plural_count, is_new_wording)
  with_flags_and_mark(with_form_count(translation, wording, count), wording, is_new_wording)
}

// How many forms a translation should have.
fn form_count(
  translation: Translation,
  wording: Wording,
  plural_count: PluralCount?,
  is_new_wording: Bool,
) -> Size {
  if wording.plural is not none and plural_count is some(count) { return count }
  if not is_new_wording { return translation.forms.size }
  if wording.plural is none { 1 } else { max(translation.forms.size, assumed_plural_count) }
}

// No text is lost. A plural keeps any forms that have it, even if that's too many, and a message
// with no plural keeps them as unused ones.
fn with_form_count(take translation: Translation, wording: Wording, count: Size) -> Translation {
  spec was = old translation
  proved require count == was.forms.size or count == 1 or (count > 1 and wording.plural is not none)
  claim rules.keeps_work(was, result, wording)
  claim result.flags == was.flags
  claim result.forms.size == count
    or (wording.plural is not none
      and result.forms.size > count
      and result.forms[result.forms.size - 1] != ""
      and result.needs_review)
  claim if was.forms.size == count {
    result == was
  } else if was.needs_review or rules.is_blank(was) {
    result.needs_review == was.needs_review and result.made_for == was.made_for
  } else {
    result.needs_review and result.made_for is none
  }

  if translation.forms.size == count { return translation }
  if translation.has_text() { mark_for_review(edit translation) }

  edit forms = translation.forms
  forms.grow_to(count, "")
  if wording.plural is none {
    extra_forms = forms.split_off(count)
    translation.unused_forms.append(extra_forms.filter(form => not form.is_empty()))
  } else {
    while forms.size > count and forms.last() == "" { _ = forms.pop() }
  }

  translation
}

// Sets the flags of the message's styles, and marks a faulty form, or a blank one beside text.
fn with_flags_and_mark(
  take translation: Translation,
  wording: Wording,
  is_new_wording: Bool,
) -> Translation {
  spec was = old translation
  claim if rules.could_crash(wording, was) and not was.needs_review {
    not rules.is_blank(was)
      and result == Translation { ..was, flags: result.flags, needs_review: true, made_for: none }
  } else {
    result == Translation { ..was, flags: result.flags }
  }

  claim rules.other_flags(result.flags) == rules.other_flags(was.flags)
  claim if is_new_wording {
    rules.flags_suit_new_wording(wording, result.flags)
  } else {
    rules.flags_suit_same_wording(wording, was.flags, result.flags)
      and if rules.flags_need_no_change(wording, was.flags) { result.flags == was.flags }
  }

  claim rules.is_flagged_and_marked(wording, result)

  translation.flags = if is_new_wording {
    style_flags.for_new_wording(wording, translation.flags)
  } else {
    style_flags.for_same_wording(wording, translation.flags)
  }

  if translation.is_partial() or faults.has_faulty_form(wording, translation) {
    mark_for_review(edit translation)
  }

  translation
}

// Marks a translation whose forms are in doubt.
fn mark_for_review(edit translation: Translation) {
  if translation.needs_review { return }
  translation.needs_review = true
  translation.made_for = none  // It's from a finished review, and the wording isn't in doubt.
}

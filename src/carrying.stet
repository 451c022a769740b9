// Gives each message its translation, which may be carried over from other wording.
import ./catalog { Entries, Entry, MessageKey, PluralCount, Translation, Wording }
import ./fitting
import ./renaming
import ./rules
import ./style_flags

// Gettext assumes English's two forms if the header doesn't say.
const assumed_plural_count = 2

pub spec fn is_fair_translation(
  before: Entry?,
  wording: Wording,
  now: Translation,
  count: PluralCount?,
) -> Bool {
  is_marked = now.needs_review or rules.is_blank(now)
  match before {
    none => is_marked
    some(was) if was.message.plural == wording.plural =>
      rules.is_only_checked(was.translation, now, wording, count)
    some(was) => is_marked
      and rules.is_carried(was.translation, rules.wording_of(wording.key, was), now, wording, count)
  }
}

// Returns the translation that a message starts with. `origin` is the entry to take it from, if
// any.
pub fn translation_for(
  wording: Wording,
  before: Entries,
  origin: MessageKey?,
  plural_count: PluralCount?,
) -> Translation {
  claim if origin == wording.key or not before.has(wording.key) {
    is_fair_translation(before.get(wording.key), wording, result, plural_count)
  }

  claim if origin != wording.key {
    rules.starts_from(before, origin, result, wording, plural_count)
  }

  claim rules.fits(result, wording, plural_count)
  claim rules.is_flagged_and_marked(wording, result)

  form_count = if wording.plural is none { 1 } else { plural_count else assumed_plural_count }
  key = origin
    else return fitting.guard_forms(wording, Translation { forms: List.filled(form_count, "") })

  entry = before[key]
  earlier = entry.message.wording(key)
  translation = if wording == earlier {
    entry.translation
  } else if key == wording.key {
    // It isn't renamed, since no copy would remain of what the translator wrote.
    carry_over(entry.translation, earlier, wording, plural_count)
  } else {
    carry_over(
      renaming.renamed_copy(entry.translation, earlier, wording),
      earlier,
      wording,
      plural_count,
    )
  }

  checked = fitting.fit_and_guard(wording, translation, plural_count)
  proof if key != wording.key {
    stays_carried(
      renaming.renamed_copy(entry.translation, earlier, wording),
      earlier,
      translation,
      checked,
      wording,
      plural_count,
    )
  }

  checked
}

// Fitting and guarding a carried translation undo nothing that carrying it did.
proof fn stays_carried(
  was: Translation,
  earlier: Wording,
  carried: Translation,
  now: Translation,
  wording: Wording,
  count: PluralCount?,
) {
  require rules.is_only_checked(carried, now, wording, count)
  claim if rules.is_carried(was, earlier, carried, wording, count) {
    rules.is_carried(was, earlier, now, wording, count)
  }
}

// Returns a translation of the earlier wording, made to fit a message with other wording.
fn carry_over(
  translation: Translation,
  earlier: Wording,
  wording: Wording,
  plural_count: PluralCount?,
) -> Translation {
  claim rules.is_carried(translation, earlier, result, wording, plural_count)
  claim result.needs_review or rules.is_blank(result)

  var carried = copy translation
  carried.flags = style_flags.carried(wording, carried.flags)
  if wording.plural is not none {
    carried.forms.grow_to(plural_count else assumed_plural_count, "")
  } else if carried.forms.size > 1 {
    carried.unused_forms.append(carried.forms.split_off(1).filter(form => not form.is_empty()))
  }

  if translation.has_text() {
    // If it was never reviewed, the reviewer still needs the wording that it was first made for.
    if not carried.needs_review or carried.made_for is none { carried.made_for = earlier }

    carried.needs_review = true
  }

  carried
}

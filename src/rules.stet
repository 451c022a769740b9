// The rules of NOTES.md, as the other modules' claims use them. They call none of the code that
// they judge. Those about placeholders build on `read_both`, `is_used_by`, `matches` and
// `renamed_copy`, which are checked in their own modules.
//
// Each rule that must always hold is stated in these places, by its number in NOTES.md:
//
//  1. Nothing is lost            `loses_nothing` in rules/keeping.stet
//  2. Other wording is marked    `marks_all_doubts` in rules/carrying.stet
//  3. Doubtful forms are marked  `fits_header` and `all_flagged_and_marked` in rules/forms.stet
//  4. A second run is the same   `second_run_changes_nothing` in update.stet
//  5. Every message is there     `is_up_to_date` below
//  6. Only names are renamed     `renamed_copy` in renaming.stet, and `retires_intact`
//  7. Only the replaced go       `is_pruned_from` in rules/pruning.stet
//  8. The header stays whole     `keeps_header` in rules/header.stet
//  9. A mistake stops the run    `run` in main.stet
// 10. A save is all or nothing   `save` in main.stet, and end_to_end/saving.tests
part rules/carrying, rules/flags, rules/forms, rules/header, rules/keeping, rules/pruning

import ./catalog {
  Catalog, Entries, Entry, Message, MessageKey, Messages, PluralCount, Translation, Wording,
}
import ./faults
import ./placeholders { Style }
import ./renaming

// All that an update owes the translators of a catalog. `count` is the number of plural forms that
// its header gives, if any.
pub spec fn is_faithful(
  before: Catalog,
  messages: Messages,
  after: Catalog,
  count: PluralCount?,
  prunes: Bool,
) -> Bool {
  loses_nothing(before.entries, after.entries, prunes)
    and marks_all_doubts(before.entries, after.entries)
    and leaves_the_rest(before.entries, messages, after.entries, count)
    and invents_nothing(before.entries, messages, after.entries, count)
    and retires_intact(before.entries, after.entries)
    and carries_changed_plurals(before.entries, after.entries, count)
    and (if before.header is some(was) { after.header is some(now) and keeps_header(was, now) })
    and after.closing_comments == before.closing_comments
}

// Every message has an entry that's in use, and every other entry is retired.
pub spec fn is_up_to_date(entries: Entries, messages: Messages) -> Bool {
  (every key, message in messages {
    entries.get(key) is some(entry) and entry.message == message and not entry.is_retired
  }) and (every key, entry in entries { messages.has(key) or is_properly_retired(entry) })
}

pub spec fn is_properly_retired(entry: Entry) -> Bool {
  entry.is_retired
    and not is_untouched(entry.translation)
    and entry.message.notes.size == 0
    and entry.message.references.size == 0
}

pub spec fn wording_of(key: MessageKey, entry: Entry) -> Wording {
  Wording { key, plural: entry.message.plural }
}

pub spec fn is_blank(translation: Translation) -> Bool {
  every form in translation.forms { form == "" }
}

pub spec fn is_untouched(translation: Translation) -> Bool {
  is_blank(translation) and translation.unused_forms.size == 0 and translation.comments.size == 0
}

// Which retired entries `--prune` drops.
part of rules

// Just the retired entries that are fully replaced have gone, and nothing else has changed.
pub spec fn is_pruned_from(merged: Entries, kept: Entries) -> Bool {
  every key: MessageKey {
    if merged.get(key) is some(was) and was.is_retired and is_fully_replaced(key, was, merged) {
      not kept.has(key)
    } else {
      kept.get(key) == merged.get(key)
    }
  }
}

pub spec fn has_nothing_to_prune(entries: Entries) -> Bool {
  every key, entry in entries {
    not (entry.is_retired and is_fully_replaced(key, entry, entries))
  }
}

// The entry `was` has been replaced, by entries that have all of its translation.
pub spec fn is_fully_replaced(key: MessageKey, was: Entry, entries: Entries) -> Bool {
  opaque
  is_replaced(wording_of(key, was), entries) and every form: Text {
    if form != "" and has_form(was.translation, form) {
      has_copy(wording_of(key, was), form, entries)
    }
  }
}

pub spec fn is_replaced(wording: Wording, entries: Entries) -> Bool {
  any _, entry in entries { replaces(entry, wording) }
}

pub spec fn has_copy(wording: Wording, form: Text, entries: Entries) -> Bool {
  any _, entry in entries {
    replaces(entry, wording) and has_form(entry.translation, form)
  }
}

// `entry` is in use, and names this wording after `#|`.
pub spec fn replaces(entry: Entry, wording: Wording) -> Bool {
  not entry.is_retired and entry.translation.made_for == wording
}

pub spec fn has_form(translation: Translation, form: Text) -> Bool {
  translation.forms.has(form) or translation.unused_forms.has(form)
}

// Only the entries in use decide what's fully replaced.
pub proof fn same_are_fully_replaced(first: Entries, second: Entries) {
  require every key, entry in first { entry.is_retired or second.get(key) == entry }
  require every key, entry in second { entry.is_retired or first.get(key) == entry }
  claim every key: MessageKey, was: Entry {
    is_fully_replaced(key, was, first) == is_fully_replaced(key, was, second)
  }
}

// Drops the retired entries that rewording has left behind.
import ./catalog { Entries, Entry, MessageKey, Translation, Wording }

// For each wording that an entry in use names after `#|`, the forms of all the entries that do.
type CarriedForms = Map<Wording, Set<Text>>

// Returns the entries without the retired ones that have been replaced. One that has the only copy
// of a translation stays, since no translation may be lost.
pub fn prune(entries: Entries) -> Entries {
  carried = carried_forms(entries)
  var kept = copy entries
  kept.retain((key, entry) => not is_redundant(key, entry, carried))
  kept
}

fn carried_forms(entries: Entries) -> CarriedForms {
  var carried = CarriedForms()
  for _, entry in entries {
    if not entry.is_retired and entry.translation.made_for is some(wording) {
      carried.get_or_insert(wording, Set()).extend(all_forms(entry.translation))
    }
  }

  carried
}

fn is_redundant(key: MessageKey, entry: Entry, carried: CarriedForms) -> Bool {
  entry.is_retired
    and carried.get(Wording { key, plural: entry.message.plural }) is some(copies)
    and all_forms(entry.translation).all(form => form.is_empty() or copies.has(form))
}

fn all_forms(translation: Translation) -> List<Text> {
  translation.forms + translation.unused_forms
}

// Drops the retired entries that rewording has left behind.
import ./catalog { Entries, Entry, MessageKey, Translation, Wording }
import ./rules

// For each wording that an entry in use names after `#|`, the forms of all the entries that do.
type CarriedForms = Map<Wording, Set<Text>>

// Returns the entries without the retired ones that have been replaced. One that has the only copy
// of a translation stays, since no translation may be lost.
pub fn prune(entries: Entries) -> Entries {
  claim rules.is_pruned_from(entries, result)
  claim rules.has_nothing_to_prune(result)

  // Whichever entries go, an application shows the same, and all that was translated is still here.
  claim every key, was in entries { was.is_retired or result.get(key) == was }
  claim every _, was in entries {
    every form in was.translation.forms + was.translation.unused_forms {
      form == "" or any _, now in result { rules.has_form(now.translation, form) }
    }
  }

  carried = carried_forms(entries)
  var kept = copy entries
  kept.retain((key, entry) => not is_redundant(key, entry, carried))
  proof rules.same_are_fully_replaced(entries, kept)
  kept
}

fn carried_forms(entries: Entries) -> CarriedForms {
  claim every wording: Wording { result.has(wording) == rules.is_replaced(wording, entries) }
  claim every wording: Wording, form: Text {
    (result.get(wording) is some(copies) and copies.has(form))
      == rules.has_copy(wording, form, entries)
  }

  var carried = CarriedForms()
  for _, entry in entries {
    invariant every wording: Wording, form: Text {
      (carried.get(wording) is some(copies) and copies.has(form)) == any key, done in entries {
        not _rest.has(key)
          and rules.replaces(done, wording)
          and rules.has_form(done.translation, form)
      }
    }

    if not entry.is_retired and entry.translation.made_for is some(wording) {
      carried.get_or_insert(wording, Set()).extend(all_forms(entry.translation))
    }
  }

  carried
}

fn is_redundant(key: MessageKey, entry: Entry, carried: CarriedForms) -> Bool {
  claim result
    == (entry.is_retired
      and carried.get(rules.wording_of(key, entry)) is some(copies)
      and every form: Text {
        if form != "" and rules.has_form(entry.translation, form) { copies.has(form) }
      })

  entry.is_retired
    and carried.get(entry.message.wording(key)) is some(copies)
    and all_forms(entry.translation).all(form => form.is_empty() or copies.has(form))
}

fn all_forms(translation: Translation) -> List<Text> {
  claim every form: Text { result.has(form) == rules.has_form(translation, form) }

  translation.forms + translation.unused_forms
}

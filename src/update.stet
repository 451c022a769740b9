// Works out what one catalog's file should become.
import ./catalog { Catalog, Entries, MessageKey, Messages, PluralCount }
import ./header
import ./merge { merge }
import ./po_reader
import ./po_writer
import ./pruning
import ./report
import ./rules

pub data Update {
  // This is none if the catalog is up to date, so that the file keeps its translator's layout.
  new_file: Text?,
  report: Text,
}

pub fn plan(file: [u8], messages: Messages, prunes: Bool) -> Update {
  // What the file holds after the run, whether or not there's anything to write.
  spec saved = po_reader.read(result.new_file?.bytes else file)
  claim if succeeds {
    rules.is_faithful(po_reader.read(file), messages, saved, plural_count_of(saved), prunes)
  }

  claim if succeeds { rules.shows_no_blank_form(saved.entries) }
  claim if succeeds {
    rules.keeps_checks(po_reader.read(file).entries, saved.entries)
  }

  claim if succeeds and result.new_file is some(text) { may_replace(file, text, prunes) }

  // Pruning only drops entries from what the run would have saved anyway.
  claim if succeeds {
    usual = merged_catalog(po_reader.read(file), messages).entries
    if prunes { rules.is_pruned_from(usual, saved.entries) } else { saved.entries == usual }
  }

  // The catalog is left settled, and a settled one isn't written, so a second run changes nothing.
  claim if succeeds { is_settled(saved, messages, prunes) }
  claim if po_reader.read(file) returns catalog and is_settled(catalog, messages, prunes) {
    succeeds and result.new_file is none
  }

  before = po_reader.read(file)
  merged = merged_catalog(before, messages)
  kept: Entries? = if prunes { pruning.prune(merged.entries) } else { none }
  proof if kept is some(entries) { rules_hold_after_pruning(before, messages, merged, entries) }
  changes = report.describe(before.entries, merged.entries, kept)
  after = Catalog { ..merged, entries: kept else merged.entries }
  new_file: Text? = if after == before { none } else { write_checked(after) }
  proof {
    reread = po_reader.read(new_file?.bytes else file)
    prove reread == after by {
      if new_file is none { equal_both_ways(after, before) }
    }

    rules_hold_of_equal(before, messages, after, reread, prunes)
    rules.checks_stay(before.entries, messages, reread.entries, plural_count_of(reread))
  }

  Update { new_file, report: changes }
}

// What every save has to keep to, whichever messages it's for.
pub spec fn may_replace(old_file: [u8], new_file: [u8], prunes: Bool) -> Bool {
  po_reader.read(old_file) returns before
    and po_reader.read(new_file) returns after
    and rules.loses_nothing(before.entries, after.entries, prunes)
    and rules.marks_all_doubts(before.entries, after.entries)
}

// Running again on the text that was saved leaves the file byte for byte as it is.
pub proof fn second_run_changes_nothing(file: [u8], messages: Messages, prunes: Bool) {
  claim if plan(file, messages, prunes) returns first and first.new_file is some(text) {
    if plan(text, messages, prunes) returns second { second.new_file is none }
  }
}

spec fn plural_count_of(catalog: Catalog) -> PluralCount? {
  if catalog.header is some(entry) and header.plural_count(entry) returns count {
    count
  } else {
    none
  }
}

// A catalog that an update accepts, and has nothing to change in. It has every message, its plural
// entries fit the header, its flags are right, and whatever could crash the application is marked.
spec fn is_settled(catalog: Catalog, messages: Messages, prunes: Bool) -> Bool {
  catalog.header is some(entry)
    and header.says_utf8(entry)
    and header.plural_count(entry) succeeds
    and rules.is_up_to_date(catalog.entries, messages)
    and rules.fits_header(catalog.entries, plural_count_of(catalog))
    and rules.all_flagged_and_marked(catalog.entries)
    and (if prunes { rules.has_nothing_to_prune(catalog.entries) })
}

fn merged_catalog(before: Catalog, messages: Messages) -> Catalog {
  claim if succeeds {
    rules.is_faithful(before, messages, result, plural_count_of(result), prunes: false)
  }

  claim if succeeds { rules.is_up_to_date(result.entries, messages) }
  claim if succeeds { is_settled(result, messages, prunes: false) }
  claim if is_settled(before, messages, prunes: false) { succeeds and result == before }

  new_header = header.declaring_utf8(before.header)
  entries = merge(before.entries, messages, header.plural_count(new_header))
  Catalog { ..before, header: new_header, entries }
}

// The rules are about the catalog, so they only hold of a file that says just the same.
fn write_checked(catalog: Catalog) -> Text {
  claim po_reader.read(result) == catalog

  file = po_writer.write(catalog)
  read_back = po_reader.read(file) catch _ { panic("the updated catalog can't be read back") }
  if read_back != catalog { panic("the updated catalog reads back differently") }
  file
}

proof fn rules_hold_after_pruning(
  before: Catalog,
  messages: Messages,
  merged: Catalog,
  kept: Entries,
) {
  spec pruned = Catalog { ..merged, entries: kept }

  require rules.is_pruned_from(merged.entries, kept)
  require rules.is_faithful(before, messages, merged, plural_count_of(merged), prunes: false),
    is_settled(merged, messages, prunes: false)

  claim rules.is_faithful(before, messages, pruned, plural_count_of(pruned), prunes: true)
  claim is_settled(pruned, messages, prunes: true)
  claim if merged == before and is_settled(before, messages, prunes: true) { pruned == before }

  rules.same_are_fully_replaced(merged.entries, kept)
  if merged == before {
    rules.same_are_fully_replaced(merged.entries, before.entries)
  }
}

// Equal catalogs may have their entries in different orders, which no rule depends on.
proof fn rules_hold_of_equal(
  before: Catalog,
  messages: Messages,
  after: Catalog,
  equal: Catalog,
  prunes: Bool,
) {
  require equal == after
  require rules.is_faithful(before, messages, after, plural_count_of(after), prunes),
    is_settled(after, messages, prunes)
  claim rules.is_faithful(before, messages, equal, plural_count_of(equal), prunes)
    and is_settled(equal, messages, prunes)
  claim every merged: Entries {
    if rules.is_pruned_from(merged, after.entries) { rules.is_pruned_from(merged, equal.entries) }
  }

  prove every key: MessageKey { equal.entries.get(key) == after.entries.get(key) }

  rules.same_are_fully_replaced(after.entries, equal.entries)
}

// For catalogs, which hold Maps, the prover is slow to see this in the midst of a larger proof.
proof fn equal_both_ways(first: Catalog, second: Catalog) {
  require first == second
  claim second == first
}

// Works out what one catalog's file should become.
import ./catalog { Catalog, Entries, MessageKey, Messages, PluralCount }
import ./header
import ./merge { merge }
import ./po_reader
import ./po_writer
import ./pruning
import ./report
import ./rules

pub data Update {
  // This is none if the catalog is up to date, so that the file keeps its translator's layout.
  new_file: Text?,
  report: Text,
}

pub fn plan(file: [u8], messages: Messages, prunes: Bool) -> Update {
  claim if succeeds and result.new_file is some(text) {
    rules.is_faithful(
      po_reader.read(file),
      messages,
      po_reader.read(text),
      plural_count_of(po_reader.read(text)),
      prunes,
    ) and rules.is_up_to_date(po_reader.read(text).entries, messages)
  }

  claim if succeeds and result.new_file is none {
    rules.is_up_to_date(po_reader.read(file).entries, messages)
  }

  claim if succeeds and result.new_file is some(text) { may_replace(file, text, prunes) }

  // Pruning only drops entries from what the run would have saved anyway.
  claim if succeeds {
    usual = updated(po_reader.read(file), messages).entries
    saved = po_reader.read(result.new_file?.bytes else file).entries
    if prunes { rules.is_pruned_from(usual, saved) } else { saved == usual }
  }

  // Whether or not there's anything to write, the plural entries fit the header afterwards, the
  // flags are right, and every entry in use that could crash the application is marked for review.
  claim if succeeds {
    saved = po_reader.read(result.new_file?.bytes else file)
    rules.fits_header(saved.entries, plural_count_of(saved))
      and rules.all_flagged_and_marked(saved.entries)
  }

  claim if succeeds {
    rules.shows_no_blank_form(po_reader.read(result.new_file?.bytes else file).entries)
  }

  // Together these say that a second run has nothing to write.
  claim if succeeds {
    is_settled(po_reader.read(result.new_file?.bytes else file), messages, prunes)
  }

  claim if po_reader.read(file) returns catalog and is_settled(catalog, messages, prunes) {
    succeeds and result.new_file is none
  }

  before = po_reader.read(file)
  merged = updated(before, messages)
  kept: Entries? = if prunes { pruning.prune(merged.entries) } else { none }
  changes = report.describe(before.entries, merged.entries, kept)
  spec unpruned = merged
  after = Catalog { ..merged, entries: kept else merged.entries }
  proof if prunes { rules_hold_after_pruning(before, messages, unpruned, after) }
  new_file: Text? = if after == before { none } else { write_checked(after) }
  proof rules_hold_of_equal(
    before,
    messages,
    after,
    po_reader.read(new_file?.bytes else file),
    prunes,
  )
  Update { new_file, report: changes }
}

// What every save has to keep to, whichever messages it's for.
pub spec fn may_replace(old_file: [u8], new_file: [u8], prunes: Bool) -> Bool {
  po_reader.read(old_file) returns before
    and po_reader.read(new_file) returns after
    and rules.loses_nothing(before.entries, after.entries, prunes)
    and rules.marks_all_doubts(before.entries, after.entries)
}

// Running again on the text that was saved leaves the file byte for byte as it is.
pub proof fn second_run_changes_nothing(file: [u8], messages: Messages, prunes: Bool) {
  claim if plan(file, messages, prunes) returns first and first.new_file is some(text) {
    if plan(text, messages, prunes) returns second { second.new_file is none }
  }
}

// What's saved has every format check that the catalog had a use for.
pub proof fn no_check_is_lost(file: [u8], messages: Messages, prunes: Bool) {
  claim if plan(file, messages, prunes) returns planned and planned.new_file is some(text) {
    rules.keeps_checks(po_reader.read(file).entries, po_reader.read(text).entries)
  }

  if plan(file, messages, prunes) returns planned and planned.new_file is some(text) {
    saved = po_reader.read(text)
    rules.checks_stay(po_reader.read(file).entries, messages, saved.entries, plural_count_of(saved))
  }
}

spec fn plural_count_of(catalog: Catalog) -> PluralCount? {
  if catalog.header is some(entry) and header.plural_count(entry) returns count {
    count
  } else {
    none
  }
}

// A catalog that an update accepts, and has nothing to change in.
spec fn is_settled(catalog: Catalog, messages: Messages, prunes: Bool) -> Bool {
  catalog.header is some(entry)
    and header.says_utf8(entry)
    and header.plural_count(entry) succeeds
    and rules.is_up_to_date(catalog.entries, messages)
    and rules.fits_header(catalog.entries, plural_count_of(catalog))
    and rules.all_flagged_and_marked(catalog.entries)
    and (if prunes { rules.has_nothing_to_prune(catalog.entries) })
}

fn updated(before: Catalog, messages: Messages) -> Catalog {
  claim if succeeds {
    rules.is_faithful(before, messages, result, plural_count_of(result), prunes: false)
  }

  claim if succeeds { rules.is_up_to_date(result.entries, messages) }
  claim if succeeds { is_settled(result, messages, prunes: false) }
  claim if is_settled(before, messages, prunes: false) { succeeds and result == before }

  new_header = header.declaring_utf8(before.header)
  entries = merge(before.entries, messages, header.plural_count(new_header))
  Catalog { ..before, header: new_header, entries }
}

// The rules are about the merged catalog, so they only hold of a file that says just the same.
fn write_checked(catalog: Catalog) -> Text {
  claim po_reader.read(result) == catalog

  file = po_writer.write(catalog)
  read_back = po_reader.read(file) catch _ { panic("the updated catalog can't be read back") }
  if read_back != catalog { panic("the updated catalog reads back differently") }
  file
}

proof fn rules_hold_after_pruning(
  before: Catalog,
  messages: Messages,
  merged: Catalog,
  pruned: Catalog,
) {
  require pruned.header == merged.header, pruned.closing_comments == merged.closing_comments
  require rules.is_pruned_from(merged.entries, pruned.entries)
  require rules.is_faithful(before, messages, merged, plural_count_of(merged), prunes: false),
    is_settled(merged, messages, prunes: false)
  claim rules.is_faithful(before, messages, pruned, plural_count_of(pruned), prunes: true)
  claim is_settled(pruned, messages, prunes: true)
  claim if merged == before and is_settled(before, messages, prunes: true) { pruned == before }

  rules.same_are_fully_replaced(merged.entries, pruned.entries)
  if merged == before {
    rules.same_are_fully_replaced(merged.entries, before.entries)
  }
}

// Equal catalogs may have their entries in different orders, which no rule depends on.
proof fn rules_hold_of_equal(
  before: Catalog,
  messages: Messages,
  after: Catalog,
  equal: Catalog,
  prunes: Bool,
) {
  require equal == after
  require rules.is_faithful(before, messages, after, plural_count_of(after), prunes),
    is_settled(after, messages, prunes)
  claim rules.is_faithful(before, messages, equal, plural_count_of(equal), prunes)
    and is_settled(equal, messages, prunes)

  prove every key: MessageKey { equal.entries.get(key) == after.entries.get(key) }

  rules.same_are_fully_replaced(after.entries, equal.entries)
}

// Works out what one catalog's file should become.
import ./catalog { Catalog, Messages }
import ./header
import ./merge { merge }
import ./po_reader
import ./po_writer
import ./report
import ./rules

pub data Update {
  // This is none if the catalog is up to date, so that the file keeps its translator's layout.
  new_file: Text?,
  report: Text,
}

pub fn plan(file: [u8], messages: Messages) -> Update {
  claim if succeeds and result.new_file is some(text) {
    rules.is_faithful(po_reader.read(file), messages, po_reader.read(text))
      and rules.is_up_to_date(po_reader.read(text).entries, messages)
  }

  claim if succeeds and result.new_file is none {
    rules.is_up_to_date(po_reader.read(file).entries, messages)
  }

  before = po_reader.read(file)
  after = updated(before, messages)
  Update {
    new_file: if after == before { none } else { write_checked(after) },
    report: report.describe(before.entries, after.entries),
  }
}

fn updated(before: Catalog, messages: Messages) -> Catalog {
  claim if succeeds { rules.is_faithful(before, messages, result) }
  claim if succeeds { rules.is_up_to_date(result.entries, messages) }

  new_header = header.declaring_utf8(before.header)
  entries = merge(before.entries, messages, header.plural_count(new_header))
  Catalog { ..before, header: new_header, entries }
}

// The rules are about the merged catalog, so they only hold of a file that says just the same.
fn write_checked(catalog: Catalog) -> Text {
  claim po_reader.read(result) == catalog

  file = po_writer.write(catalog)
  read_back = po_reader.read(file) catch _ { panic("the updated catalog can't be read back") }
  if read_back != catalog { panic("the updated catalog reads back differently") }
  file
}

// Short ways for tests to write a wording and a catalog.
import ./catalog { Entries, MessageKey, Wording }
import ./po_reader

// A wording is written as context|id/plural, and only needs its id.
pub fn wording(written: Str) -> Wording {
  (key, plural) = written.cut('/')
  (first, second) = key.cut('|')
  context: Text? = if second is none { none } else { first }
  Wording { key: MessageKey { context, id: second else first }, plural }
}

// In a PO file, ' stands for a quote and ; for a line break.
pub fn po_file(written: Str) -> Text { written.replace("'", "\"").replace(";", "\n") }

pub fn entries(written: Str) -> Entries { po_reader.read(po_file(written)).entries }

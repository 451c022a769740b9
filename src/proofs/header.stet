part of header

// The steps follow `parameter` through the declaration, which the prover can't just run.
proof fn declaration_says_utf8() {
  claim not rules.has_other_field(declaration)
  claim not declaration.has('\n')
  claim charset_of(declaration) is :utf8

  prove declaration.cut(':').1 == " text/plain; charset=UTF-8"
  prove " text/plain; charset=UTF-8".parts(';') == [" text/plain", " charset=UTF-8"]
  prove " text/plain".cut('=').0 == " text/plain"
  prove " text/plain".trim() == "text/plain"
  prove " charset=UTF-8".cut('=').0 == " charset"
  prove " charset=UTF-8".cut('=').1 == "UTF-8"
  prove " charset".trim() == "charset"
  prove "UTF-8".trim() == "UTF-8"
}

proof fn other_lines_stay(lines: [[u8]], index: Int, new: [u8]) {
  require 0 <= index < lines.size
  require not rules.has_other_field(lines[index]), not rules.has_other_field(new)
  claim lines.with_item_at(index, new).filter(line => rules.has_other_field(line))
    == lines.filter(line => rules.has_other_field(line))
}

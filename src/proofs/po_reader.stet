// What the reader's claims say that a file holds.
part of po_reader

spec fn raw_lines(file: [u8]) -> [[u8]] {
  (if file.starts_with("\u{feff}") { file[3..] } else { file }).parts('\n')
}

spec fn unmarked(line: [u8]) -> [u8] {
  decreases line.size

  if line.starts_with("#~") { unmarked(line[2..].trim_start()) } else { line }
}

// A line without its spaces and its #~, which stands for the # of a #| as well.
spec fn meaning(raw: [u8]) -> [u8] {
  line = unmarked(raw.trim())
  if raw.trim().starts_with("#~") and line.starts_with("|") { ['#'] + line } else { line }
}

spec fn filled_lines(raw: [[u8]]) -> [[u8]] {
  raw.map(line => meaning(line)).filter(line => line.size > 0)
}

spec fn is_comment(line: Line) -> Bool { line.text.starts_with("#") }

// The flags that say which styles of placeholder an entry has.
import ./catalog { Wording }
import ./placeholders { Style }
import ./rules

pub fn has_style(wording: Wording, flags: [Text], style: Style) -> Bool {
  claim result == rules.has_style(wording, flags, style)

  style.is_used_by(wording) and not has_flag(flags, style.opt_out_flag)
}

// Returns an entry's flags without the stale ones, and with the missing ones added last.
pub fn updated(wording: Wording, flags: [Text]) -> List<Text> {
  claim rules.has_right_flags(wording, result)
  claim rules.other_flags(result) == rules.other_flags(flags)
  claim if rules.has_right_flags(wording, flags) { result == flags }

  partly_updated = with_flag(flags, :percent, has_style(wording, flags, :percent))
  with_flag(partly_updated, :brace, has_style(wording, flags, :brace))
}

// The reader only splits flags at commas, but gettext takes a space to end one too.
fn has_flag(flags: [Text], name: Str) -> Bool {
  claim result == rules.flag_words(flags).has(name.bytes)

  flags.any(flag => flag.split(' ').has(name))
}

fn with_flag(flags: [Text], style: Style, is_wanted: Bool) -> List<Text> {
  claim if rules.flag_words(flags).has(style.flag.bytes) == is_wanted { result == flags }
  claim rules.flag_words(result).has(style.flag.bytes) == is_wanted
  claim rules.other_flags(result) == rules.other_flags(flags)

  name = style.flag
  prove name.bytes.parts(' ') == [name.bytes]
  if has_flag(flags, name) == is_wanted { return flags }
  if is_wanted { return flags + [name] }

  var kept = List<Text>()
  for at, flag in flags {
    invariant rules.flag_words(kept)
      == rules.flag_words(flags[..at]).filter(word => word != name.bytes)

    if without_word(flag, name) is some(rest) { kept.push(rest) }
  }

  proof others_stay(flags, kept, style)
  kept
}

// Returns none if no other word is left.
fn without_word(flag: Str, name: Str) -> Text? {
  spec others = flag.bytes.parts(' ').filter(word => word != name.bytes)
  claim if result is some(rest) { rest.bytes.parts(' ') == others } else { others.size == 0 }

  words = flag.split(' ').filter(word => word != name)
  if words.is_empty() { none } else { words.join(" ") }
}

proof fn others_stay(flags: [Text], kept: [Text], style: Style) {
  require rules.flag_words(kept) == rules.flag_words(flags).filter(word => word != style.flag.bytes)
  claim rules.other_flags(kept) == rules.other_flags(flags)

  filter_twice(rules.flag_words(flags), style.flag)
}

proof fn filter_twice(words: [[u8]], name: [u8]) {
  require rules.is_style_flag(name)
  claim words.filter(word => word != name).filter(word => not rules.is_style_flag(word))
    == words.filter(word => not rules.is_style_flag(word))

  if words.size > 0 { filter_twice(words[..words.size - 1], name) }
}

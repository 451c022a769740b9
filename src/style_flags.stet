// The flags that say which styles of placeholder an entry has.
import ./catalog { Wording }
import ./placeholders { Style }
import ./rules

pub fn has_style(wording: Wording, flags: [Text], style: Style) -> Bool {
  claim result == rules.has_style(wording, flags, style)

  style.is_used_by(wording) and not has_flag(flags, style.opt_out_flag)
}

// Returns an entry's flags without the stale ones, and with the missing ones added last.
pub fn for_same_wording(wording: Wording, flags: [Text]) -> List<Text> {
  claim rules.flags_suit_same_wording(wording, flags, result)
  claim rules.flags_need_no_change(wording, result)
  claim rules.other_flags(result) == rules.other_flags(flags)
  claim if rules.flags_need_no_change(wording, flags) { result == flags }

  with_flags(flags, needs_flag(wording, flags, :percent), needs_flag(wording, flags, :brace))
}

// The same, for flags that were made for other wording, and so say nothing about this one.
pub fn for_new_wording(wording: Wording, flags: [Text]) -> List<Text> {
  claim rules.flags_suit_new_wording(wording, result)
  claim rules.flags_need_no_change(wording, result)
  claim rules.other_flags(result) == rules.other_flags(flags)

  with_flags(flags, has_style(wording, flags, :percent), has_style(wording, flags, :brace))
}

// A message that's invalid here, such as "%ld", may be valid for Python. Then gettext's check is
// the only one that it has, so its flag stays.
fn needs_flag(wording: Wording, flags: [Text], style: Style) -> Bool {
  claim result == rules.needs_flag(wording, flags, style)

  has_style(wording, flags, style)
    or (has_flag(flags, style.flag)
      and not has_flag(flags, style.opt_out_flag)
      and style.read_both(wording) is none)
}

// The reader only splits flags at commas, but gettext takes a space to end one too.
fn has_flag(flags: [Text], name: Str) -> Bool {
  claim result == rules.flag_words(flags).has(name.bytes)

  flags.any(flag => flag.split(' ').has(name))
}

fn with_flags(flags: [Text], percent: Bool, brace: Bool) -> List<Text> {
  claim rules.has_style_flag(result, :percent) == percent
    and rules.has_style_flag(result, :brace) == brace
  claim rules.other_flags(result) == rules.other_flags(flags)
  claim if rules.has_style_flag(flags, :percent) == percent
      and rules.has_style_flag(flags, :brace) == brace {
    result == flags
  }

  with_flag(with_flag(flags, :percent, percent), :brace, brace)
}

fn with_flag(flags: [Text], style: Style, is_wanted: Bool) -> List<Text> {
  claim if rules.flag_words(flags).has(style.flag.bytes) == is_wanted { result == flags }
  claim every other: Style {
    rules.has_style_flag(result, other)
      == if other == style { is_wanted } else { rules.has_style_flag(flags, other) }
  }

  claim rules.other_flags(result) == rules.other_flags(flags)

  name = style.flag
  prove name.bytes.parts(' ') == [name.bytes]
  if has_flag(flags, name) == is_wanted { return flags }
  if is_wanted { return flags + [name] }

  var kept = List<Text>()
  for at, flag in flags {
    invariant rules.flag_words(kept)
      == rules.flag_words(flags[..at]).filter(word => word != name.bytes)

    if without_word(flag, name) is some(rest) { kept.push(rest) }
  }

  proof others_stay(flags, kept, style)
  kept
}

// Returns none if no other word is left.
fn without_word(flag: Str, name: Str) -> Text? {
  spec others = flag.bytes.parts(' ').filter(word => word != name.bytes)
  claim if result is some(rest) { rest.bytes.parts(' ') == others } else { others.size == 0 }

  words = flag.split(' ').filter(word => word != name)
  if words.is_empty() { none } else { words.join(" ") }
}

proof fn others_stay(flags: [Text], kept: [Text], style: Style) {
  require rules.flag_words(kept) == rules.flag_words(flags).filter(word => word != style.flag.bytes)
  claim rules.other_flags(kept) == rules.other_flags(flags)

  filter_twice(rules.flag_words(flags), style.flag)
}

proof fn filter_twice(words: [[u8]], name: [u8]) {
  require rules.is_style_flag(name)
  claim words.filter(word => word != name).filter(word => not rules.is_style_flag(word))
    == words.filter(word => not rules.is_style_flag(word))

  if words.size > 0 { filter_twice(words[..words.size - 1], name) }
}

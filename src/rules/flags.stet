// Which of the two styles' flags an entry has.
part of rules

// While its wording stays, an entry whose flags were `was` gets just those that it needs.
pub spec fn flags_suit_same_wording(wording: Wording, was: [Text], now: [Text]) -> Bool {
  opaque
  has_style_flag(now, :percent) == needs_flag(wording, was, :percent)
    and has_style_flag(now, :brace) == needs_flag(wording, was, :brace)
}

// A new or reworded entry has the flags of just its styles.
pub spec fn flags_suit_new_wording(wording: Wording, flags: [Text]) -> Bool {
  opaque
  has_style_flag(flags, :percent) == has_style(wording, flags, :percent)
    and has_style_flag(flags, :brace) == has_style(wording, flags, :brace)
}

pub spec fn flags_need_no_change(wording: Wording, flags: [Text]) -> Bool {
  flags_suit_same_wording(wording, flags, flags)
}

// A flag has gettext check an entry. While its wording stays, it's only taken away if the entry
// opts out, or its message is known to have no placeholder in that style.
pub spec fn keeps_checks(before: Entries, after: Entries) -> Bool {
  opaque
  every key, now in after {
    if before.get(key) is some(was) and was.message.plural == now.message.plural {
      every style: Style {
        has_style_flag(now.translation.flags, style)
          or not has_style_flag(was.translation.flags, style)
          or opts_out(was.translation.flags, style)
          or (style.read_both(wording_of(key, now)) is some(pieces)
            and every piece in pieces { piece is :plain(_) })
      }
    }
  }
}

// An entry needs the flags of its styles, and any that it has for a style that it's invalid in.
pub spec fn needs_flag(wording: Wording, flags: [Text], style: Style) -> Bool {
  has_style(wording, flags, style)
    or (style.read_both(wording) is none
      and has_style_flag(flags, style)
      and not opts_out(flags, style))
}

pub spec fn has_style(wording: Wording, flags: [Text], style: Style) -> Bool {
  style.is_used_by(wording) and not opts_out(flags, style)
}

pub spec fn opts_out(flags: [Text], style: Style) -> Bool {
  opt_out = if style is :percent { "no-python-format" } else { "no-python-brace-format" }
  other_flags(flags).has(opt_out.bytes)
}

pub spec fn has_style_flag(flags: [Text], style: Style) -> Bool {
  flag_words(flags).has(if style is :percent { "python-format" } else { "python-brace-format" })
}

pub spec fn other_flags(flags: [Text]) -> [[u8]] {
  opaque
  flag_words(flags).filter(word => not is_style_flag(word))
}

pub spec fn is_style_flag(word: [u8]) -> Bool {
  word == "python-format" or word == "python-brace-format"
}

// The flags as gettext reads them, for which a space ends one too.
pub spec fn flag_words(flags: [Text]) -> [[u8]] { flags.flat_map(flag => flag.bytes.parts(' ')) }

pub proof fn checks_stay(before: Entries, messages: Messages, after: Entries, count: PluralCount?) {
  require leaves_the_rest(before, messages, after, count)
  require retires_intact(before, after), is_up_to_date(after, messages)
  claim keeps_checks(before, after)
}

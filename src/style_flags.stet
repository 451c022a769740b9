// The flags that say which styles of placeholder an entry has.
import ./catalog { Wording }
import ./placeholders { Style }

pub fn has_style(wording: Wording, flags: [Text], style: Style) -> Bool {
  style.is_used_by(wording) and not has_flag(flags, style.opt_out_flag)
}

// Returns an entry's flags without the stale ones, and with the missing ones added last.
pub fn updated(wording: Wording, flags: [Text]) -> List<Text> {
  partly_updated = with_flag(flags, Style.percent.flag, has_style(wording, flags, :percent))
  with_flag(partly_updated, Style.brace.flag, has_style(wording, flags, :brace))
}

// The reader only splits flags at commas, but gettext takes a space to end one too.
fn has_flag(flags: [Text], name: Str) -> Bool { flags.any(flag => flag.split(' ').has(name)) }

fn with_flag(flags: [Text], name: Str, is_wanted: Bool) -> List<Text> {
  if has_flag(flags, name) == is_wanted { return flags }
  if is_wanted { return flags + [name] }
  flags.filter_map(flag => without_word(flag, name))
}

// Returns none if no other word is left.
fn without_word(flag: Str, name: Str) -> Text? {
  words = flag.split(' ').filter(word => word != name)
  if words.is_empty() { none } else { words.join(" ") }
}

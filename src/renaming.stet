// Follows a placeholder's new name into the translation that's carried to a reworded message.
import ./catalog { Translation, Wording }
import ./placeholders { Piece, Style }
import ./style_flags

data Renaming { gone: Text, come: Text }

// Returns a copy of a predecessor's translation, for the message that has the later wording.
pub fn renamed_copy(translation: Translation, earlier: Wording, later: Wording) -> Translation {
  spec was = translation.forms
  claim result == Translation { ..translation, forms: result.forms }
  claim result.forms.size == was.size
  claim every index, now in result.forms {
    (now == "") == (was[index] == "")
      and if index > 0 and later.plural is none {
        now == was[index]
      } else {
        only_names_differ(was[index], now)
      }
  }

  percent = renaming_between(earlier, later, translation.flags, :percent)
  brace = renaming_between(earlier, later, translation.flags, :brace)

  var renamed = copy translation
  for index, form in translation.forms {
    // With no plural, the forms after the first are about to become unused ones.
    if index == 0 or later.plural is not none {
      renamed.forms[index] = rename(rename(form, :percent, percent), :brace, brace)
    }
  }

  renamed
}

// Returns none unless both messages have the style, and their names differ in just one place.
// The flags are carried with the translation, so they apply to both.
fn renaming_between(earlier: Wording, later: Wording, flags: [Text], style: Style) -> Renaming? {
  // Each of the earlier message's names becomes the one that has its place in the later message.
  claim if result is some(renaming) {
    names_in(earlier, flags, style) is some(was)
      and names_in(later, flags, style) is some(now)
      and was.size == now.size
      and every at, name in was {
        with_name_replaced(:placeholder(name, ""), renaming) == :placeholder(now[at], "")
      }
  }

  old_names = try names_in(earlier, flags, style)
  new_names = try names_in(later, flags, style)
  if old_names.size != new_names.size { return none }

  places = List.filled_by(old_names.size, at => at)
  [at] = places.filter(at => old_names[at] != new_names[at]) else return none
  Renaming { gone: old_names[at], come: new_names[at] }
}

// Returns the names that are written in a message's placeholders, in the order in which they first
// appear, or none if it lacks the style.
fn names_in(wording: Wording, flags: [Text], style: Style) -> List<Text>? {
  claim if result is some(names) {
    every first, name in names {
      every second, other in names { first == second or name != other }
    }
  }

  if not style_flags.has_style(wording, flags, style) { return none }

  var names = Set<Text>()
  for piece in try style.read_both(wording) {
    if piece is :placeholder(name, _) and not name.is_empty() { names.add(name) }
  }

  names.keys()
}

fn rename(form: Str, style: Style, renaming: Renaming?) -> Text {
  claim is_renamed_in(style, form, result)
  claim (result == "") == (form == "")

  names = renaming else return form
  pieces = style.read(form) else return form
  style.write(pieces.map(piece => names.applied_to(piece)))
}

fn Renaming.applied_to(self, piece: Piece) -> Piece {
  if piece is :placeholder(name, _) and name == @gone { piece.with_name(@come) } else { piece }
}

// At most one name has been replaced in each style, and nothing else has changed.
spec fn only_names_differ(was: Str, now: Str) -> Bool {
  any halfway: Text {
    is_renamed_in(:percent, was, halfway) and is_renamed_in(:brace, halfway, now)
  }
}

spec fn is_renamed_in(style: Style, was: Str, now: Str) -> Bool {
  now == was
    or (style.read(was) is some(pieces) and any names: Renaming {
      now.bytes
        == placeholders.spelling(style, pieces.map(piece => with_name_replaced(piece, names)))
    })
}

spec fn with_name_replaced(piece: Piece, names: Renaming) -> Piece {
  match piece {
    :plain(_) => piece
    :placeholder(name, ending) =>
      :placeholder(if name == names.gone { names.come } else { name }, ending)
  }
}

// Finds the forms whose placeholders don't match their message's.
import ./catalog { Translation, Wording }
import ./placeholders { Style }
import ./rules
import ./style_flags

// What identifies a placeholder. Only a percent one has a letter.
data Identity { name: Text, letter: u8? = none }

// The values that a text asks for.
data Needs {
  in_order: List<u8> = [],         // the letters of the unnamed percent placeholders
  by_name: Set<Identity> = Set(),  // all the others
}

pub fn has_faulty_form(wording: Wording, translation: Translation) -> Bool {
  claim result == rules.has_faulty_form(wording, translation)

  Style.all.any(style => {
    style_flags.has_style(wording, translation.flags, style)
      and translation.forms.any(form => not form.is_empty() and not matches(style, wording, form))
  })
}

// Whether a form is valid in this style, and has its message's placeholders.
pub fn matches(style: Style, wording: Wording, form: Str) -> Bool {
  used = needs_of(style, form) else return false
  text = needs_of(style, wording.key.id) else return false
  plural_text = wording.plural else return used == text
  plural = needs_of(style, plural_text) else return false
  (used.in_order == text.in_order or used.in_order == plural.in_order)
    and used.by_name.all(identity => text.by_name.has(identity) or plural.by_name.has(identity))
}

// Returns none if the text isn't valid in this style.
fn needs_of(style: Style, text: Str) -> Needs? {
  var needs = Needs {}, unnamed_count = 0
  for piece in try style.read(text) {
    :placeholder(name, ending) = piece else continue
    letter = ending[ending.size - 1]
    match style {
      :percent if name.is_empty() => needs.in_order.push(letter)
      :percent => needs.by_name.add(Identity { name, letter })
      :brace if name.is_empty() => {
        needs.by_name.add(Identity { name: "{unnamed_count}" })
        unnamed_count += 1
      }
      :brace => needs.by_name.add(Identity { name })
    }
  }

  needs
}

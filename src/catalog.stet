// What a catalog holds, and the messages that it should hold.

// What a program looks a translation up by. An empty context isn't the same as no context.
pub data MessageKey { context: Text? = none, id: Text }

// Everything in the source that a translation depends on.
pub data Wording { key: MessageKey, plural: Text? = none }

// What the source says about a message.
pub data Message {
  plural: Text? = none,
  notes: List<Text> = [],       // for translators, a line each
  references: List<Text> = [],  // where it's used, as in app.py:12
}

// The translators' work on a message.
pub data Translation {
  forms: List<Text> = [""],       // one, or one for each of the language's plural forms
  unused_forms: List<Text> = [],  // left over from when the message had a plural
  comments: List<Text> = [],      // a line each, from after the #
  flags: List<Text> = [],         // such as python-format, but not fuzzy
  needs_review: Bool = false,     // the fuzzy flag
  made_for: Wording? = none,      // the wording that the forms were carried over from
}

pub data Entry { message: Message, translation: Translation, is_retired: Bool = false }

pub type Messages = Map<MessageKey, Message>
pub type Entries = Map<MessageKey, Entry>

pub data Catalog {
  header: Entry? = none,
  entries: Entries = Map(),
  closing_comments: List<Text> = [],  // the lines after the last entry, each with its #
}

// A PO file keeps its header in the entry with this key, so no message may have it.
pub const header_key = MessageKey { id: "" }

// How many plural forms a language has. No real one has more than six.
pub type PluralCount = Int where 1 <= it <= 255

pub fn Message.wording(self, key: MessageKey) -> Wording { Wording { key, plural: @plural } }

pub fn Translation.has_text(self) -> Bool { @forms.any(form => not form.is_empty()) }

pub fn Translation.is_partial(self) -> Bool { @has_text() and @forms.any(form => form.is_empty()) }

// Whether a translator has written anything here.
pub fn Translation.has_work(self) -> Bool {
  @has_text() or not @unused_forms.is_empty() or not @comments.is_empty()
}

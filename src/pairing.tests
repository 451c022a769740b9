import ./catalog { Entry, Message, Translation }

fn translated(text: Str = "x", needs_review: Bool = false, is_retired: Bool = false) -> Entry {
  Entry {
    message: Message {},
    translation: Translation { forms: [text], needs_review },
    is_retired,
  }
}

fn predecessor(id: Str, old_ids: [Str]) -> Text? {
  entries = Map.of(old_ids, old_id => (MessageKey { id: old_id }, translated()))
  Predecessors(entries, Messages()).find(MessageKey { id })?.id
}

test "a light rewording is paired" {
  (before, after) = each(
    ("Colour", "Color"),
    ("Save", "Save as"),
    ("SIGN IN", "Sign in"),
    ("Could not open the file", "Couldn't open this file."),
    ("abcdefgxxx", "abcdefgyyy"),
  )
  expect predecessor(after, [before]) == before
}

test "a different message isn't paired" {
  (before, after) = each(
    ("Yes", "No"),
    ("Open", "Close"),
    ("Your order has shipped", "Your password has expired"),
    ("abcdefghixxxx", "abcdefghiyyyy"),
  )
  expect predecessor(after, [before]) is none
}

test "texts that only differ in case and in their placeholders' names are paired" {
  (before, after) = each(
    (`Hi {n}`, `HI {the_user_name}`),
    (`Hi {}`, `Hi {the_user_name}`),
    ("Hi %s", "Hi %(the_user_name)s"),
    (`%(a)d {b!r:>3}`, `%(the_page_number)d {the_user_name!r:>3}`),
    (`{n}%`, `{the_percentage}%`),
  )
  expect predecessor(after, [before]) == before
}

test "names count in a style that the text isn't valid in, and so does the rest of a placeholder" {
  (before, after) = each(
    ("%(n)d%", "%(the_percentage)d%"),
    ("%(n)S", "%(the_user_name)S"),
    (`{{n}}`, `{{the_user_name}}`),
    ("%(n)d", "%(the_user_name)s"),
    (`{n:3}`, `{the_user_name}`),
  )
  expect predecessor(after, [before]) is none
}

test "a match but for names beats a light rewording, and ties with a match but for case" {
  expect predecessor(`Hi {user}`, [`Hi {user}!`, `Hi {n}`]) == `Hi {n}`
  expect predecessor(`Hi {user}`, [`Hi {n}`, `HI {user}`]) == `Hi {n}`
  expect predecessor(`Hi {user}`, [`HI {user}`, `Hi {n}`]) == `HI {user}`
}

test "the closest wording wins, and then the first" {
  expect predecessor("Save files", ["Save a file", "Save file", "Save all files"]) == "Save file"
  expect predecessor("Page 3", ["Page 2", "Page 1"]) == "Page 2"
}

test "a tie goes to the same context, the same case, a reviewed entry, and one that was in use" {
  ranked = [
    (MessageKey { id: "page 1" }, translated(needs_review: true)),
    (MessageKey { context: "a", id: "Page 1" }, translated(needs_review: true)),
    (MessageKey { context: "b", id: "PAGE 1" }, translated(is_retired: true)),
    (MessageKey { context: "c", id: "PAGE 1" }, translated(needs_review: true)),
    (MessageKey { context: "d", id: "PAGE 1" }, translated(needs_review: true, is_retired: true)),
  ]
  best = each(0..5)
  predecessors = Predecessors(Map.of_pairs(ranked[best..].reversed()), Messages())
  expect predecessors.find(MessageKey { id: "Page 1" }) == ranked[best].0
}

test "an entry that's blank or still in use isn't a predecessor" {
  in_use = MessageKey { id: "Page 1" }
  entries = Map.of_pairs([(in_use, translated()), (MessageKey { id: "Page 2" }, translated(""))])
  predecessors = Predecessors(entries, Map.of_pairs([(in_use, Message {})]))
  expect predecessors.find(MessageKey { id: "Page 3" }) is none
}

// With so few letters, wordings are often close, tied, or just either side of 70%.
type Word = List<Bool> where 1 <= it.size <= 7

fn spelled(word: Word) -> Text {
  word.map(is_a => if is_a { "a" } else { "b" }).join("")
}

// How many characters match in order, straight from the definition.
fn matching(a: [Bool], b: [Bool]) -> Int {
  if a.is_empty() or b.is_empty() { return 0 }
  if a[0] == b[0] { return 1 + matching(a[1..], b[1..]) }
  max(matching(a[1..], b), matching(a, b[1..]))
}

test "the predecessor is the first of the closest, if that's 70% alike" (
  word: Word,
  old_words: List<Word>,
) {
  var best: Text? = none, best_share = 0.0
  for old_word in old_words {
    common = 2 * matching(word, old_word)
    total = word.size + old_word.size
    share = F64(common) / F64(total)
    if 10 * common >= 7 * total and share > best_share {
      (best, best_share) = (spelled(old_word), share)
    }
  }

  entries = Map.of(old_words, old_word => (MessageKey { id: spelled(old_word) }, translated()))
  expect Predecessors(entries, Messages()).find(MessageKey { id: spelled(word) })?.id == best
}

import ./catalog { Entry, Message, Translation }

fn translated(text: Str = "x", needs_review: Bool = false, is_retired: Bool = false) -> Entry {
  Entry {
    message: Message {},
    translation: Translation { forms: [text], needs_review },
    is_retired,
  }
}

fn predecessor(id: Str, old_ids: [Str]) -> Text? {
  entries = Map.of(old_ids, old_id => (MessageKey { id: old_id }, translated()))
  Predecessors(entries, Messages()).find(MessageKey { id })?.id
}

test "a light rewording is paired" {
  (before, after) = each(
    ("Colour", "Color"),
    ("Save", "Save as"),
    ("SIGN IN", "Sign in"),
    ("Could not open the file", "Couldn't open this file."),
    ("abcdefgxxx", "abcdefgyyy"),
  )
  expect predecessor(after, [before]) == before
}

test "a different message isn't paired" {
  (before, after) = each(
    ("Yes", "No"),
    ("Open", "Close"),
    ("Your order has shipped", "Your password has expired"),
    ("abcdefghixxxx", "abcdefghiyyyy"),
  )
  expect predecessor(after, [before]) is none
}

test "the closest wording wins, and then the first" {
  expect predecessor("Save files", ["Save a file", "Save file", "Save all files"]) == "Save file"
  expect predecessor("Page 3", ["Page 2", "Page 1"]) == "Page 2"
}

test "a tie goes to the same context, the same case, a reviewed entry, and one that was in use" {
  ranked = [
    (MessageKey { id: "page 1" }, translated(needs_review: true)),
    (MessageKey { context: "a", id: "Page 1" }, translated(needs_review: true)),
    (MessageKey { context: "b", id: "PAGE 1" }, translated(is_retired: true)),
    (MessageKey { context: "c", id: "PAGE 1" }, translated(needs_review: true)),
    (MessageKey { context: "d", id: "PAGE 1" }, translated(needs_review: true, is_retired: true)),
  ]
  best = each(0..5)
  predecessors = Predecessors(Map.of_pairs(ranked[best..].reversed()), Messages())
  expect predecessors.find(MessageKey { id: "Page 1" }) == ranked[best].0
}

test "an entry that's blank or still in use isn't a predecessor" {
  in_use = MessageKey { id: "Page 1" }
  entries = Map.of_pairs([(in_use, translated()), (MessageKey { id: "Page 2" }, translated(""))])
  predecessors = Predecessors(entries, Map.of_pairs([(in_use, Message {})]))
  expect predecessors.find(MessageKey { id: "Page 3" }) is none
}

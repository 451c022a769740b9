// Lists what an update leaves for a catalog's translators.
import printf
import ./catalog { Entries, Entry, Wording }
import ./faults
import ./quoting { quote }

type Status = new | doubtful | retired | restored | pruned

data Item { status: Status, description: Text }

// Returns a line of totals, and then a line for each message. `kept` is what pruning left of the
// merged entries, if the run prunes.
pub fn describe(before: Entries, merged: Entries, kept: Entries? = none) -> Text {
  var items = items_of(before, merged)
  if kept is some(entries) { items.append(pruned_items(merged, entries)) }

  statuses = Status.all.filter(status => status is not :pruned or kept is not none)
  totals = statuses.map(status => "{items.count(item => item.status == status)} {status.name}")
  var report = totals.join(", ") + "\n"
  for item in items.sorted_by(item => Int(item.status)) {
    report.add(
      "  {item.status.name.pad_end(8)}  {printf.replace_control_chars(item.description)}\n"
    )
  }

  report
}

fn items_of(before: Entries, merged: Entries) -> List<Item> {
  // There's an item for each translation that needs review, and for each message that has gone.
  claim result.count(item => item.status is :doubtful) == merged.entry_list()
    .count(now => now.value.translation.needs_review and not now.value.is_retired)
  claim result.count(item => item.status is :retired) == before.entry_list().count(
    was => not was.value.is_retired
      and not (merged.get(was.key) is some(now) and not now.is_retired)
  )

  var items = List<Item>()
  for key, entry in merged {
    status = status_in_use(before.get(key), entry) else continue
    wording = entry.message.wording(key)
    var description = describe_wording(wording)
    if status is :doubtful and entry.translation.made_for is some(earlier) {
      description.add(" (was {describe_wording(earlier)})")
    }

    if status is :doubtful and faults.has_faulty_form(wording, entry.translation) {
      description.add(" [placeholders]")
    }

    items.push(Item { status, description })
  }

  // An entry that nobody worked on is dropped, so it's only in `before`.
  for key, entry in before {
    if entry.is_retired or merged.get(key)?.is_retired == false { continue }
    description = describe_wording(entry.message.wording(key))
    items.push(Item { status: :retired, description })
  }

  items
}

fn pruned_items(merged: Entries, kept: Entries) -> List<Item> {
  claim result.size == merged.entry_list().count(was => not kept.has(was.key))

  var items = List<Item>()
  for key, entry in merged {
    if kept.has(key) { continue }
    description = describe_wording(entry.message.wording(key))
    items.push(Item { status: :pruned, description })
  }

  items
}

// A doubtful translation is listed on every run until it's reviewed, and the rest only once.
fn status_in_use(before: Entry?, entry: Entry) -> Status? {
  if entry.is_retired { return none }
  if entry.translation.needs_review { return :doubtful }
  if before is some(was) and not was.is_retired and was.message.plural == entry.message.plural {
    return none
  }

  if entry.translation.has_text() { :restored } else { :new }
}

fn describe_wording(wording: Wording) -> Text {
  var description = quote(wording.key.id)
  if wording.plural is some(plural) { description.add(" / {quote(plural)}") }
  if wording.key.context is some(context) { description.add(" in {quote(context)}") }
  description
}

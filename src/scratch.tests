const ours = TableId(1)
const theirs = TableId(2)
const ann = TransactionId(1)
const bo = TransactionId(2)
const low = PageNumber(3)
const high = PageNumber(8)

fn change(transaction: TransactionId, number: PageNumber, before: Str, after: Str) -> Record {
  :change(RowChange { transaction, page: number, slot: 0, before, after })
}

fn commit(transaction: TransactionId) -> Record { :commit(transaction, Moment.epoch()) }

// Replays records over a backup in which we own the high page, with the row "old". Returns the rows
// and how many records were used.
fn replayed(records: [Record]) -> (Text, Int) {
  var scratch = Scratch.new(ours, 64), image = Page.new(64), used = 0
  _ = image.put(0, "old")
  scratch.load(high, image)
  for each in records { used += Int(scratch.replay(each)) }
  rows = scratch.row_addresses().map(address => scratch.row(address).utf8_lossy())
  (rows.join(" "), used)
}

test "a page that goes to another table and comes back brings nothing with it" {
  lent: List<Record> = [
    change(ann, high, "old", ""),
    commit(ann),
    :free(high, ours),
    :allocate(high, theirs),
    change(bo, high, "", "secret"),
    commit(bo),
  ]
  expect replayed(lent) == ("", 3)
  expect replayed(lent + [:free(high, theirs), :allocate(high, ours)]) == ("", 4)
}

test "a transaction that spans pages shows on all of them or on none" {
  work: List<Record> = [
    :allocate(low, ours),
    change(ann, low, "", "a"),
    change(ann, high, "old", "b"),
  ]
  expect replayed(work + [commit(bo)]) == ("old", 3)
  expect replayed(work + [commit(ann)]) == ("a b", 4)
}

test "an abort has to follow a rollback, and then unlocks the row" {
  changed = change(ann, high, "old", "x")
  expect replayed([changed, :abort(ann)]) fails :not_rolled_back
  aborted: List<Record> = [changed, change(ann, high, "x", "old"), :abort(ann)]
  expect replayed(aborted + [change(bo, high, "old", "y")]) == ("old", 4)
}

test "a log that breaks the rules of ownership is refused" {
  expect replayed([:allocate(high, each(ours, theirs))]) fails :page_not_free
  expect replayed([:free(high, theirs)]) fails :wrong_owner
  expect replayed([:free(low, ours)]) fails :wrong_owner
  expect replayed([:free(high, ours)]) fails :page_in_use
  expect replayed([change(ann, high, "old", ""), :free(high, ours)]) fails :page_in_use
}

test "a commit's effects are its own, and leave out changes that cancel out" {
  (first, last, effect) = each(
    ("", "", none),
    ("a", "a", none),
    ("", "b", some(Effect.inserted)),
    ("a", "b", some(Effect.updated)),
    ("a", "", some(Effect.deleted)),
  )

  var scratch = Scratch.new(ours, 64), image = Page.new(64)
  _ = image.put(0, first)
  scratch.load(high, image)
  _ = scratch.replay(change(ann, high, first, "between"))
  _ = scratch.replay(change(ann, high, "between", last))
  _ = scratch.replay(:change(RowChange {
    transaction: bo,
    page: high,
    slot: 1,
    before: "",
    after: "x",
  }))

  effects = scratch.effects_of(ann)
  expect effects.get(Address { page: high, slot: 0 }) == effect
  expect effects.size == Int(effect is not none)
}

import ./ids { PageNumber }

const ann = TransactionId(1)
const bo = TransactionId(2)

fn change(transaction: TransactionId, slot: u16, before: Str, after: Str) -> RowChange {
  RowChange { transaction, page: PageNumber(0), slot, before, after }
}

fn page_of(rows: [Str]) -> ScratchPage {
  var image = Page.new(64)
  for slot, row in rows { _ = image.put(u16(slot), row) }
  ScratchPage.new(image)
}

fn ScratchPage.shown(self) -> Text {
  [u16(0), 1, 2].map(slot => @committed_row(slot).utf8_lossy()).join(",")
}

test "an update, a delete and an insert show only when their own transaction commits" {
  var held = page_of(["a", "b"])
  held.redo(change(ann, 0, "a", "x"))
  held.redo(change(ann, 0, "x", "y"))
  held.redo(change(bo, 1, "b", ""))
  held.redo(change(ann, 2, "", "c"))
  expect held.shown() == "a,b,"
  held.commit(ann)
  expect held.shown() == "y,b,c"
  held.commit(bo)
  expect held.shown() == "y,,c"
}

test "a change that's already in the backup is removed too" {
  var held = page_of(["dirty"])
  held.lock(change(ann, 0, "clean", "dirty"))
  expect held.shown() == "clean,,"
}

test "an unfinished delete is undone even if the backup's page lacks its slot" {
  var held = page_of(["a"])
  held.lock(change(ann, 2, "kept", ""))
  expect held.committed_slots() == [0, 2]
}

test "a row that's been put back stays locked until its transaction ends" {
  var held = page_of(["a"])
  held.redo(change(ann, 0, "a", "x"))
  expect not held.has_rolled_back(ann)
  held.redo(change(ann, 0, "x", "a"))
  expect held.redo(change(bo, 0, "a", "b")) fails :row_locked
  expect held.has_rolled_back(ann)
  held.commit(ann)
  held.redo(change(bo, 0, "a", "b"))
  expect held.shown() == "a,,"
}

test "a change that doesn't suit the page is refused" {
  var held = page_of(["a"])
  expect held.redo(change(ann, 0, "b", "c")) fails :wrong_row
  expect held.redo(change(ann, 0, "", "c")) fails :wrong_row
  expect held.redo(change(ann, 65_535, "", "c")) fails :page_full
}

// A page that's being replayed. Beside each row that an unfinished transaction has changed, it
// keeps the row that was last committed. So unfinished work can be removed at any moment, with no
// pass backward through the log.
import ./ids { TransactionId }
import ./page { Page }
import ./record { Contradiction, RowChange }

pub data Lock { transaction: TransactionId, committed_row: List<u8> }

pub type ScratchPage {
  pub readonly page: Page,
  pub readonly locks: Map<u16, Lock> = Map(),
  // With this, ending a transaction takes no longer for the locks that others hold.
  locked_slots: Map<TransactionId, List<u16>> = Map(),
}
  claim every slot, lock in @locks {
    @locked_slots.get(lock.transaction) is some(slots) and slots.has(slot)
  }
  claim every transaction, slots in @locked_slots {
    every slot in slots {
      @locks.get(slot) is some(lock) and lock.transaction == transaction
    }
  }

pub fn ScratchPage.new(take page: Page) -> ScratchPage { ScratchPage { page } }

pub fn ScratchPage.committed_row(self, slot: u16) -> [u8] {
  if @locks.get(slot) is some(lock) { lock.committed_row } else { @page.row(slot) }
}

pub fn ScratchPage.committed_slots(self) -> List<u16> {
  claim every slot: u16 { result.has(slot) == not @committed_row(slot).is_empty() }
  claim every j in 0..result.size {
    every i in 0..j { result[i] < result[j] }
  }

  // A change from before the backup isn't checked against the page, so its slot may be past the
  // end.
  var end: Int = @page.slot_count(), slots = List<u16>()
  for slot, _ in @locks {
    invariant end >= @page.slot_count()
      and every locked, _ in @locks { _rest.has(locked) or locked < end }

    end = max(end, Int(slot) + 1)
  }

  for at in 0..end {
    invariant every slot: u16 {
      slots.has(slot) == (slot < at and not @committed_row(slot).is_empty())
    }

    if not @committed_row(u16(at)).is_empty() { slots.push(u16(at)) }
  }

  slots
}

pub spec fn ScratchPage.is_locked_by(self, slot: u16, transaction: TransactionId) -> Bool {
  @locks.get(slot) is some(lock) and lock.transaction == transaction
}

// Returns the slots that a transaction has locked, in the order that it locked them.
pub fn ScratchPage.slots_locked_by(self, transaction: TransactionId) -> [u16] {
  claim every slot: u16 { result.has(slot) == @is_locked_by(slot, transaction) }

  @locked_slots.get(transaction) else []
}

pub fn ScratchPage.is_unused(self) -> Bool { @locks.is_empty() and @page.is_empty() }

// Remembers how to undo a change. That's all there is to do for one that the backup already has.
pub fn ScratchPage.lock(edit self, change: RowChange) fails Contradiction {
  // The row to go back to is the one from before the transaction's first change.
  claim if succeeds and not (old @locks).has(change.slot) {
    @committed_row(change.slot) == change.before
  }

  claim every slot: u16 {
    if slot != change.slot or (old @locks).has(slot) {
      @committed_row(slot) == (old self).committed_row(slot)
    }
  }

  if @locks.get(change.slot) is some(lock) {
    if lock.transaction != change.transaction { fail :row_locked }
  } else {
    @locks[change.slot] = Lock { transaction: change.transaction, committed_row: change.before }
    @locked_slots.get_or_insert(change.transaction, []).push(change.slot)
  }
}

pub fn ScratchPage.forget_locks(edit self) {
  @locks = Map()
  @locked_slots = Map()
}

pub fn ScratchPage.redo(edit self, change: RowChange) fails Contradiction {
  if @page.row(change.slot) != change.before { fail :wrong_row }
  if @locks.get(change.slot) is some(lock) and lock.transaction != change.transaction {
    fail :row_locked
  }

  if not @page.put(change.slot, change.after) { fail :page_full }
  @lock(change)
}

// Whether this is `earlier` with just one transaction's locks released.
pub spec fn ScratchPage.is_after_commit(
  self,
  earlier: ScratchPage,
  transaction: TransactionId,
) -> Bool {
  identical(@page, earlier.page) and every slot: u16 {
    @locks.get(slot)
      == if earlier.is_locked_by(slot, transaction) { none } else { earlier.locks.get(slot) }
  }
}

pub fn ScratchPage.commit(edit self, transaction: TransactionId) {
  claim @is_after_commit(old self, transaction)

  // Most pages have no locks, so they shouldn't keep memory for them.
  if @locked_slots.all((holder, _) => holder == transaction) { return @forget_locks() }

  slots = @locked_slots.swap_remove(transaction) else return
  for at, slot in slots {
    invariant every key: u16 {
      @locks.get(key) == if slots[..at].has(key) { none } else { (old @locks).get(key) }
    }

    _ = @locks.swap_remove(slot)
  }
}

pub fn ScratchPage.has_rolled_back(self, transaction: TransactionId) -> Bool {
  claim result == every slot, lock in @locks {
    lock.transaction != transaction or @page.row(slot) == lock.committed_row
  }

  @slots_locked_by(transaction).all(slot => @page.row(slot) == @committed_row(slot))
}

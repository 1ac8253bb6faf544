// The scratch area, which holds just the pages that one table owns at the current point in the log.
// A change names a page and no table, so whether the page is here decides whose change it is.
import ./ids { PageNumber, TableId, TransactionId }
import ./page { Page, PageSize }
import ./record { Contradiction, Record, RowChange }
import ./scratch_page { Lock, ScratchPage }

pub data Address { page: PageNumber, slot: u16 }

// Whether these are in the order of their pages and slots, with none repeated.
pub spec fn are_ascending(addresses: [Address]) -> Bool {
  every j in 0..addresses.size {
    every i in 0..j {
      (a, b) = (addresses[i], addresses[j])
      a.page < b.page or (a.page == b.page and a.slot < b.slot)
    }
  }
}

pub type Effect = inserted | updated | deleted

// The difference between a slot's row at two moments, if there is one.
pub spec fn difference(before: [u8], after: [u8]) -> Effect? {
  if before == after { return none }
  if before.size == 0 { :inserted } else if after.size == 0 { :deleted } else { :updated }
}

pub type Scratch {
  pub readonly table: TableId,
  page_size: PageSize,
  pages: Map<PageNumber, ScratchPage> = Map(),
  locked_pages: Map<TransactionId, Set<PageNumber>> = Map(),
}
  // A transaction's pages are all listed, so its commit can't miss a row.
  claim every number, held in @pages {
    every _, lock in held.locks {
      @locked_pages.get(lock.transaction) is some(listed) and listed.has(number)
    }
  }
  // Nothing else is, so the transactions that count as unfinished are just those with a lock.
  claim every transaction, listed in @locked_pages {
    not listed.is_empty() and every number in listed {
      @pages.get(number) is some(held)
        and any _, lock in held.locks { lock.transaction == transaction }
    }
  }

pub spec fn Scratch.holds(self, number: PageNumber) -> Bool { @pages.has(number) }

pub spec fn Scratch.latest_row(self, number: PageNumber, slot: u16) -> [u8] {
  if @pages.get(number) is some(held) { held.page.row(slot) } else { [] }
}

pub spec fn Scratch.lock(self, number: PageNumber, slot: u16) -> Lock? {
  if @pages.get(number) is some(held) { held.locks.get(slot) } else { none }
}

// The row that a restore to this moment would give.
pub spec fn Scratch.committed_row(self, number: PageNumber, slot: u16) -> [u8] {
  if @pages.get(number) is some(held) { held.committed_row(slot) } else { [] }
}

// The row as one transaction sees it, with its own changes and nobody else's unfinished ones.
spec fn Scratch.row_seen_by(
  self,
  transaction: TransactionId,
  number: PageNumber,
  slot: u16,
) -> [u8] {
  if @pages.get(number) is some(held) and held.is_locked_by(slot, transaction) {
    held.page.row(slot)
  } else {
    @committed_row(number, slot)
  }
}

pub fn Scratch.new(table: TableId, page_size: PageSize) -> Scratch { Scratch { table, page_size } }

pub fn Scratch.page_count(self) -> Size { @pages.size }

pub fn Scratch.unfinished_transactions(self) -> Size { @locked_pages.size }

// Adds a page that the table had in the backup.
pub fn Scratch.load(edit self, number: PageNumber, take page: Page) {
  require not @pages.has(number)

  @pages[number] = ScratchPage.new(page)
}

// Takes in a change that the backup's pages have, but that hadn't been committed by then. Returns
// whether it concerned this table.
pub fn Scratch.note_unfinished(edit self, change: RowChange) -> Bool fails Contradiction {
  edit held = @pages.get(change.page) else return false
  held.lock(change)
  @locked_pages.get_or_insert(change.transaction, Set()).add(change.page)
  true
}

// Takes in an allocation from before the backup. Any unfinished changes that have been noted on the
// page were to a table that's gone, and undoing them would bring back its rows. Returns whether
// there were any.
pub fn Scratch.note_allocation(edit self, number: PageNumber) -> Bool {
  edit held = @pages.get(number) else return false
  if held.locks.is_empty() { return false }

  held.forget_locks()
  for _, edit listed in @locked_pages { _ = listed.swap_remove(number) }
  @locked_pages.retain((_, listed) => not listed.is_empty())
  true
}

// Replays a record from after the backup. Returns whether it concerned this table.
pub fn Scratch.replay(edit self, record: Record) -> Bool fails Contradiction {
  claim @table == old @table

  // A page is here from its allocation to this table until it's freed, and never while it's
  // another's.
  claim if succeeds {
    every number: PageNumber {
      @pages.has(number) == match record {
        :allocate(page, owner) if page == number => owner == @table
        :free(page, _) if page == number => false
        else => (old @pages).has(number)
      }
    }
  }

  // A change to any other page is skipped, and leaves no trace.
  claim if record is :change(change) and not (old @pages).has(change.page) {
    succeeds and not result and identical(self, old self)
  }

  // A commit makes just that transaction's rows final, and no other record adds or loses a row.
  claim if succeeds {
    every number: PageNumber {
      every slot: u16 {
        @committed_row(number, slot)
          == if record is :commit(transaction, _) {
            (old self).row_seen_by(transaction, number, slot)
          } else {
            (old self).committed_row(number, slot)
          }
      }
    }
  }

  claim if succeeds and record is :change(change) and @pages.has(change.page) {
    @row_seen_by(change.transaction, change.page, change.slot) == change.after
  }

  // A change writes and locks its own slot, and a lock stays until its transaction ends.
  claim if succeeds {
    every number: PageNumber {
      every slot: u16 {
        @latest_row(number, slot) == match record {
          :change(change) if @holds(number) and change.is_at(number, slot) => change.after
          else => (old self).latest_row(number, slot)
        }
      }
    }
  }

  claim if succeeds {
    every number: PageNumber {
      every slot: u16 {
        was = (old self).lock(number, slot)
        now = @lock(number, slot)
        match record {
          :change(change) if @holds(number) and change.is_at(number, slot) => now is some(lock)
            and lock.transaction == change.transaction
            and if was is none { lock.committed_row == change.before } else { now == was }
          :commit(ended, _) | :abort(ended) if was?.transaction == ended => now is none
          else => now == was
        }
      }
    }
  }

  match record {
    :change(change) => @redo(change)
    :commit(transaction, _) => @commit(transaction)
    :abort(transaction) => @abort(transaction)
    :allocate(number, table) => @allocate(number, table)
    :free(number, table) => @free(number, table)
    :catalog(_, _, _) => false
  }
}

fn Scratch.redo(edit self, change: RowChange) -> Bool fails Contradiction {
  edit held = @pages.get(change.page) else return false
  held.redo(change)
  @locked_pages.get_or_insert(change.transaction, Set()).add(change.page)
  true
}

spec fn Scratch.effect_at(self, transaction: TransactionId, address: Address) -> Effect? {
  (number, slot) = (address.page, address.slot)
  difference(@committed_row(number, slot), @row_seen_by(transaction, number, slot))
}

// Returns what a transaction's commit would do to each slot whose committed row it would change.
pub fn Scratch.effects_of(self, transaction: TransactionId) -> Map<Address, Effect> {
  claim every address: Address { result.get(address) == @effect_at(transaction, address) }

  var effects = Map<Address, Effect>()
  numbers = @locked_pages.get(transaction) else return effects
  for number in numbers {
    invariant every address: Address {
      is_done = numbers.has(address.page) and not _rest.has(address.page)
      effects.get(address) == if is_done { @effect_at(transaction, address) } else { none }
    }

    spec earlier = effects
    held = @pages[number]
    slots = held.slots_locked_by(transaction)
    for at, slot in slots {
      invariant every address: Address {
        is_done = address.page == number and slots[..at].has(address.slot)
        effects.get(address)
          == if is_done { @effect_at(transaction, address) } else { earlier.get(address) }
      }

      (before, after) = (held.committed_row(slot), held.page.row(slot))
      if before == after { continue }
      effects[Address { page: number, slot }] = if before.is_empty() {
        :inserted
      } else if after.is_empty() {
        :deleted
      } else {
        :updated
      }
    }
  }

  effects
}

fn Scratch.commit(edit self, transaction: TransactionId) -> Bool {
  numbers = @locked_pages.swap_remove(transaction) else return false
  for number in numbers {
    invariant every key: PageNumber { @pages.has(key) == (old @pages).has(key) }
    invariant every key, now in @pages {
      if numbers.has(key) and not _rest.has(key) {
        now.is_after_commit((old @pages)[key], transaction)
      } else {
        identical(now, (old @pages)[key])
      }
    }

    edit held = @pages.get(number) else panic("a page isn't freed while it has a lock")
    held.commit(transaction)
  }

  true
}

fn Scratch.abort(edit self, transaction: TransactionId) -> Bool fails Contradiction {
  numbers = @locked_pages.get(transaction) else return false
  if not numbers.all(number => @pages[number].has_rolled_back(transaction)) {
    fail :not_rolled_back
  }

  // Its changes have canceled out, so committing them only releases the locks.
  @commit(transaction)
}

fn Scratch.allocate(edit self, number: PageNumber, table: TableId) -> Bool fails Contradiction {
  if @pages.has(number) { fail :page_not_free }
  if table != @table { return false }
  @load(number, Page.new(@page_size))
  true
}

fn Scratch.free(edit self, number: PageNumber, table: TableId) -> Bool fails Contradiction {
  if @pages.has(number) != (table == @table) { fail :wrong_owner }
  held = @pages.get(number) else return false
  if not held.is_unused() { fail :page_in_use }
  _ = @pages.swap_remove(number)
  true
}

pub fn Scratch.row(self, address: Address) -> [u8] {
  require @pages.has(address.page)

  claim result == @committed_row(address.page, address.slot)

  @pages[address.page].committed_row(address.slot)
}

// Lists the committed rows, in the order of their pages and slots.
pub fn Scratch.row_addresses(self) -> List<Address> {
  claim are_ascending(result)
  claim every address: Address {
    result.has(address) == not @committed_row(address.page, address.slot).is_empty()
  }

  var addresses = List<Address>()
  numbers = @pages.keys().sorted()
  for at, number in numbers {
    invariant are_ascending(addresses)
    invariant every address: Address {
      addresses.has(address)
        == (numbers[..at].has(address.page)
          and not @committed_row(address.page, address.slot).is_empty())
    }

    addresses.append(@pages[number].committed_slots().map(slot => Address { page: number, slot }))
  }

  addresses
}

// Random work on a toy server, from several sessions whose transactions interleave.
import random
import /src/ids { TableId, TransactionId }
import /src/row { Column, Columns, Value }
import ./server { RowAddress, Server }

// Every table has the same columns, so a row that strayed into another would still decode. Only
// its table_id would give it away.
pub const columns: Columns = [
  Column { name: "serial", kind: :integer },
  Column { name: "table_id", kind: :integer },
  Column { name: "note", kind: :text },
]

const notes: List<Value> = [
  :null,
  :text(""),
  :text("paid"),
  :text("shipped to Zürich"),
  :text("fragile, \"this way up\""),
]

const session_count = 4
const start_time = Moment.from_seconds(1_798_761_600)  // The start of 2027.

pub type Traffic { rng: random.Rng, sessions: List<TransactionId>, serial: Int = 0 }

pub fn Traffic.new(edit server: Server, seed: Int) -> Traffic {
  Traffic { rng: random.new(seed), sessions: List.filled_by(session_count, _ => server.begin()) }
}

// The server's clock moves on by a second with each record.
pub fn commit(edit server: Server, transaction: TransactionId) {
  server.commit(transaction, start_time + 1s * server.lsn)
}

// Has one session insert, update or delete a row of this table, or end its transaction.
pub fn Traffic.step(edit self, edit server: Server, table: TableId) {
  session = @rng.below(session_count)
  transaction = @sessions[session]
  if @rng.chance(0.8) {
    @change_row(edit server, transaction, table)
    return
  }

  if @rng.chance(0.8) { commit(edit server, transaction) } else { server.abort(transaction) }
  @sessions[session] = server.begin()
}

// An update or a delete does nothing if it picks an empty slot, or the server refuses it.
pub fn Traffic.change_row(
  edit self,
  edit server: Server,
  transaction: TransactionId,
  table: TableId,
) {
  number = @rng.choice(server.pages_of(table))
  if number is some(page) and @rng.chance(0.7) {
    slot = u16(@rng.below(server.page(page).slot_count()))
    if server.page(page).row(slot).is_empty() { return }
    after: List<u8> = if @rng.chance(0.5) { [] } else { @new_row(table) }
    _ = server.put(transaction, RowAddress { page, slot }, after)
  } else {
    _ = server.insert(transaction, table, @new_row(table))
  }
}

fn Traffic.new_row(edit self, table: TableId) -> List<u8> {
  @serial += 1
  row.encode([:integer(@serial), :integer(u32(table)), notes[@rng.below(notes.size)]])
}

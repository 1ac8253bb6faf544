import ./catalog { Catalog }
import ./ids { TransactionId }
import ./record { CatalogChange }
import ./sample/traffic { columns }

const gap = Break { lsn: 50, cause: :missing(60) }

// "orders" is renamed and dropped, and a second table takes its name.
const replaced: List<(u32, CatalogChange)> = [
  (1, :create("orders", columns)),
  (1, :rename("old")),
  (2, :create("orders", columns)),
  (1, :drop("old")),
]

fn survey_of(changes: [(u32, CatalogChange)]) -> Survey {
  var followed = Catalog.new([])
  for at, (id, change) in changes {
    followed.apply(2 * at + 1, :catalog(TransactionId(u64(at)), TableId(id), change))
    followed.apply(2 * at + 2, :commit(TransactionId(u64(at)), Moment.epoch()))
  }

  Survey { catalog: followed, next_lsn: 2 * changes.size + 1, backup_lsn: 0, last_lsn: 99 }
}

fn chosen_id(survey: Survey, name: Str, id: u32? = none) -> u32 {
  u32(for_restore(survey, Request { name: name.bytes, id }).0.id)
}

test "a dropped table is found under any of its names, even one that's in use again" {
  survey = survey_of(replaced)
  expect chosen_id(survey, each("orders", "old")) == 1
  expect chosen_id(survey, "Orders") fails :no_such_table(99)
  expect chosen_id(survey, "old", 2) fails :no_such_table(99)
  expect chosen_id(survey, "orders", 2) fails :not_dropped(99)
}

test "it takes an id to choose between two dropped tables that had the name" {
  survey = survey_of(replaced + [(2, :drop("orders"))])
  expect chosen_id(survey, "orders") fails :several_dropped([_, _])
  expect chosen_id(survey, "orders", 1) == 1 and chosen_id(survey, "orders", 2) == 2
}

test "it takes an id to choose a table that was dropped before a gap" {
  survey = Survey { ..survey_of(replaced), first_break: gap }
  name = each("old", "orders")
  expect chosen_id(survey, name) fails :break_may_hide_drop(_, none, [_], _)
  expect chosen_id(survey, name, 1) == 1
  expect chosen_id(survey, "made in the gap") fails :break_may_hide_drop(_, none, [], [])
}

test "a drop that's seen past a gap isn't mistaken for an earlier one" {
  later = LaterDrop { id: TableId(3), names: ["old", "newer"], lsn: 70 }
  survey = Survey { ..survey_of(replaced), first_break: gap, later_drops: [later] }
  expect chosen_id(survey, "old") fails :break_may_hide_drop(_, some(_), [_], [])
  expect chosen_id(survey, "old", 1) == 1
}

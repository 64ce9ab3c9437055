// Works out where one field's water went.
import ./farm { Pivot }
import ./fields { Field }
import ./ledger { Ledger }
import ./route { Limits }

pub data Account { field: Field, metered: Int, ledger: Ledger }

pub fn Account.new(pivot: Pivot, gap: Duration) -> Account {
  limits = Limits { fastest_turn: pivot.field.fastest_turn, gap_seconds: gap.seconds() }
  Account {
    field: pivot.field,
    metered: pivot.log.metered(),
    ledger: ledger.tally(pivot.log, limits, pivot.field.wedge_degrees),
  }
}

// A table of where each lane's charge came from and went, in the bar that's shown.
import fields
import extra/data_table
import ./charge { Account, capacity }
import ./room { Drum }
import ./scene

data Entry {
  lane: Text,
  carried_in: Int,
  gathered: Int,
  wired_in: Int,
  sparked: Int,
  drained: Int,
  stored: Int,
}

Entry is fields.Fields

fn entry(drum: Drum, account: Account) -> Entry {
  Account { carried_in, gathered, wired_in, sparked, drained, stored, .. } = account
  Entry { lane: drum.label, carried_in, gathered, wired_in, sparked, drained, stored }
}

fn amount_column(field: Str, label: Str) -> data_table.Column {
  data_table.column(field, label, sortable: false, numeric: true)
}

pub view Ledger() {
  live entries = Drum.all.map(drum => entry(drum, scene.walks[Int(drum)].total))
  live columns = [
    data_table.column("lane", "Lane", sortable: false),
    amount_column("carried_in", "Carried in"),
    amount_column("gathered", "+ Carpet"),
    amount_column("wired_in", "+ Wires"),
    amount_column("sparked", "= Sparked"),
    amount_column("drained", "+ Drained"),
    amount_column("stored", "+ Stored"),
  ]
  live table = data_table.table(@entries, row => row.lane, @columns)

  <section class="card ledger" aria-label="Ledger">
    <hgroup>
      <h2>"Where the charge goes in bar {scene.bar + 1}"</h2>
      <p>
        "Charge drains down a wire, over the limit of {capacity}, or at the end of a grounded stop."
      </p>
    </hgroup>
    <data_table.Table table={@table} label="Charge in each lane" cards={false}/>
  </section>
}

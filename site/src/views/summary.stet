// How an expedition went, and the buttons that begin another.
import fields
import extra/data_table
import ../state/voyage
import ../trade/expedition { Account, ExpeditionNumber }
import ./stray_clicks
import ./wording { coins }

// Two planets can have the same name, so a row goes by its place on the way.
data Row { stop: Int, account: Account }
Row is fields.Fields

pub view Summary(number: ExpeditionNumber, accounts: List<Account>, purse: Int) {
  live columns = [
    data_table.column("account.planet", "Planet", sortable: false, cell_class: "wrap"),
    data_table.column("account.drops", "Drops", sortable: false),
    data_table.column("account.spending", "Spent", sortable: false),
    data_table.column("account.sales", "Sales", sortable: false),
  ]

  live rows = List.filled_by(accounts.size, stop => Row { stop, account: accounts[stop] })
  live table = data_table.table(@rows, row => "{row.stop}", @columns, is_paged: false)

  <div class="summary">
    <data_table.Table table={@table} label="The planets that were visited" cards={false}/>
    <dl>
      <div><dt>"Spent in all"</dt><dd>{coins(accounts.sum(it => it.spending))}</dd></div>
      <div><dt>"Sales in all"</dt><dd>{coins(accounts.sum(it => it.sales))}</dd></div>
      <div><dt>"Final purse"</dt><dd class="coins">{coins(purse)}</dd></div>
      <div><dt>"Best so far"</dt><dd class="coins">{coins(voyage.best)}</dd></div>
    </dl>
    <div class="buttons">
      <button on.click={begin(number, event)}>"Play it afresh"</button>
      <button on.click={begin(expedition.random_number(), event)}>"New expedition"</button>
    </div>
  </div>
}

// The summary appears where Skip to the end and Fly on were.
fn begin(number: ExpeditionNumber, event: PointerEvent) {
  if not stray_clicks.is_too_soon and not stray_clicks.is_repeat(event) { voyage.begin(number) }
}

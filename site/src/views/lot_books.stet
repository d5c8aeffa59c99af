// A lot's accounts: how this year divides its seeds, and the ledger of all the years before.
import fields
import extra/data_table
import ../rules/catalog { LotId }
import ../rules/ledger { Entry, Event }
import ../session
import ../wording { mishap_text }

pub view Stock(id: LotId) {
  live lot = session.vault.lots[id]
  live reserve = @lot.crop().reserve()
  live held = min(@lot.seeds - @lot.set_aside(), @reserve)

  <section class="stock">
    <h3>{@lot.seeds.with_noun("seed", "seeds")}</h3>
    <div class="bar" aria-hidden="true">
      <i class="held" style.flex-grow={@held}></i>
      <i class="spare" style.flex-grow={@lot.spare()}></i>
      <i class="ordered" style.flex-grow={@lot.set_aside()}></i>
    </div>
    <ul class="shares">
      <li class.danger={@held < @reserve}>
        <i class="held"></i>
        if @held < @reserve { "{@held} of a {@reserve} reserve" } else { "{@held} in reserve" }
      </li>
      <li><i class="spare"></i>"{@lot.spare()} spare"</li>
      <li><i class="ordered"></i>"{@lot.set_aside()} to test or ship"</li>
    </ul>
  </section>
}

data Line { number: Int, year: Text, what: Text, change: Int, left: Int }

Line is fields.Fields

// The newest line comes first.
fn lines_of(entries: [Entry]) -> List<Line> {
  var lines = List<Line>(), left = 0
  for number, entry in entries {
    left += entry.change()
    lines.push(Line {
      number,
      year: "{entry.year}",
      what: describe(entry.event),
      change: entry.change(),
      left,
    })
  }

  lines.reversed()
}

fn describe(event: Event) -> Text {
  match event {
    :stored(_, :collection) => "Collected"
    :stored(_, :harvest) => "Harvested"
    :stored(_, :grower(grower)) => "Sent back by {grower.noun}"
    :stored(_, :arctic) => "Back from the Arctic"
    :tested(trial) => "Tested, {trial.sprouted} sprouted"
    :sown(trial) => "Sown, {trial.sprouted} came up"
    :shipped(_, to) => "Sent to {to.noun}"
    :retired(_) => "Old seed retired"
    :thawed(years) => "Thawed, aged {years} years"
    :ruined(mishap) => mishap_text(mishap)
    :deposited(_) => "Sent to the Arctic"
    :discarded(_) => "Old box discarded"
  }
}

fn signed(change: Int) -> Text {
  if change > 0 { "+{change}" } else if change < 0 { "−{-change}" } else { "" }
}

pub view Ledger(id: LotId) {
  live columns = [
    data_table.column("year", "Year", sortable: false),
    data_table.column("what", "Ledger", sortable: false, cell_class: "wrap"),
    data_table.column("change", "Seeds", sortable: false),
    data_table.column("left", "Left", sortable: false),
  ]
  live lines = lines_of(session.vault.lots[id].ledger)
  live one_page = data_table.Query { page_size: @lines.size }
  live table = data_table.table(@lines, line => "{line.number}", @columns, @one_page)

  <data_table.Table table={@table} label="Ledger" cards={false} class="ledger">
    view cell(line, field) {
      if field == "change" { {signed(line.change)} } else { {@table.cell_text(line, field)} }
    }
  </data_table.Table>
}

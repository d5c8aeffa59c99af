// Every lot, in a table to search, filter and sort.
import fields
import extra/data_table { DataTable }
import ../desk
import ../rules/catalog { LotId, all_lots, crop_of, name_of }
import ../rules/crop { Crop }
import ../rules/forecast { Status }
import ../rules/field { plot_name }
import ../session
import ./crop_art { CropArt }
import ./lot_label { TimeLeft }

data Row {
  id: LotId,
  variety: Text,
  crop: Crop,
  status: Status,
  // A lost lot has none, which keeps it at the end of the table.
  years: Int?,
  percent: Int,
  seeds: Int,
  seen: Text,
  // The year in which its box was sent.
  arctic: Int?,
  plan: Text,
}

Row is fields.Fields

fn row_of(id: LotId) -> Row {
  outlook = session.forecasts[id]
  Row {
    id,
    variety: name_of(id),
    crop: crop_of(id),
    status: outlook.status(),
    years: if outlook.status() == :lost { none } else { outlook.years_left.likely },
    percent: outlook.percent.likely,
    seeds: session.vault.lots[id].seeds,
    seen: outlook.last_seen().map(year => "{year}") else "",
    arctic: session.vault.box_of(id)?.sent,
    plan: plan_of(id),
  }
}

fn plan_of(id: LotId) -> Text {
  var parts = List<Text>()
  for order in session.vault.lots[id].orders {
    parts.push(match order.purpose {
      :testing => "Test"
      :shipping(_) => "Ship"
      :depositing => "Deposit"
    })
  }

  if session.vault.field.plot_of(id) is some(plot) { parts.push("Plot {plot_name(plot)}") }
  if session.vault.lots[id].is_recalled { parts.push("Recall") }
  parts.join(", ")
}

pub view Register() {
  live columns = [
    data_table.column("variety", "Variety", cell_class: "card-top"),
    data_table.column("crop", "Crop", options: Crop.all.map(it => option(it.name, it.label))),
    data_table.column(
      "status",
      "Status",
      options: Status.all.map(it => option(it.name, it.label)),
      cell_class: "wide-only",
    ),
    data_table.column("years", "Time"),
    data_table.column("percent", "Would sprout"),
    data_table.column("seeds", "Seeds"),
    data_table.column("seen", "Last seen", cell_class: "wide-only"),
    data_table.column("arctic", "Arctic"),
    data_table.column("plan", "Plan", cell_class: "plan"),
  ]
  live rows = all_lots.map(id => row_of(id))
  live table = data_table.table(@rows, row => "{row.id}", @columns, default_sort: "years")

  <div class="register">
    <DataTable table={@table} label="Register">
      view cell(row, column) {
        match column {
          "variety" => <button class="plain variety" on.click={desk.inspect(row.id)}>
            <CropArt crop={row.crop}/>{row.variety}
          </button>
          "years" => <TimeLeft id={row.id}/>
          "percent" => "{row.percent}%"
          "arctic" => if row.arctic is some(year) { "{year}" }
          else => "{@table.cell_text(row, column)}"
        }
      }
    </DataTable>
  </div>
}

fn option(value: Str, label: Str) -> data_table.FilterOption {
  data_table.FilterOption { value, label }
}

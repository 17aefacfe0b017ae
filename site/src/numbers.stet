// The life table, for anyone who wants the numbers behind the charts.
import browser
import icons { Icon }
import page
import extra/data_table
import ./age_rows { AgeRow, as_csv, rows_of }
import ./wording { count, one_in }
import ./workbench

pub view Numbers() {
  var is_open = false

  <details class="panel" id="numbers" on.toggle={@is_open = page.exists("#numbers[open]")}>
    <summary>"The life table"</summary>
    // The table is only drawn while it's open, since every move of a drag would redraw it.
    if @is_open { <LifeTableView/> }
  </details>
}

view LifeTableView() {
  live rows = rows_of(workbench.study.life(:best))
  live columns = [
    data_table.column("age", "Age", width: 64, numeric: true),
    data_table.column("survival_percent", "Survival", numeric: true),
    data_table.column("surviving_from_birth", "From birth", numeric: true),
    data_table.column("eggs_per_female", "Eggs", numeric: true),
    data_table.column("growth_share_percent", "Growth share", numeric: true),
    data_table.column("worth_in_eggs", "Worth in eggs", numeric: true),
  ]
  live table = data_table.table(@rows, row => "{row.age}", @columns, is_paged: false)

  fn download() {
    name = match workbench.subject {
      :species(species) => Text(species.name)
      :own(population) => population.name
    }

    Files.download(File([as_csv(@rows)], "{name}-life-table.csv"))
  }

  <div class="caption">
    <p class="hint">"On the best estimates, before any protection."</p>
    <button class="small" on.click={download()}><Icon name={icons.download}/>"Download CSV"</button>
  </div>
  <data_table.Table table={@table} label="Life table" cards={false} style.max-height="24rem">
    view cell(row, field) { {cell_text(row, field)} }
  </data_table.Table>
}

fn cell_text(row: AgeRow, field: Str) -> Text {
  match field {
    "survival_percent" => "{row.survival_percent.to_fixed(1)}%"
    "surviving_from_birth" => one_in(row.surviving_from_birth)
    "eggs_per_female" => row.eggs_per_female.to_fixed(0)
    "growth_share_percent" => row.growth_share_percent.map(share => "{share.to_fixed(1)}%") else "–"
    "worth_in_eggs" => row.worth_in_eggs.map(count) else "–"
    else => "{row.age}"
  }
}

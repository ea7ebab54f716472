// The meetings, in order of the stretches that they break.
import fields
import extra/data_table
import ../rules/cost { Charge }
import ../rules/reader { max_meetings }
import ../state/scope
import ../state/selection
import ../words

data Row {
  rank: Int,
  name: Text,
  schedule: Text,
  is_fixed: Bool,
  broken: Int,
  occupied: Int,
  scraps: Int,
}

Row is fields.Fields

fn row_for(charge: Charge, rank: Int) -> Row {
  (times, cost) = (charge.meeting.times, charge.cost)
  schedule = words.schedule(times)
  Row {
    rank,
    name: charge.meeting.name,
    schedule,
    is_fixed: charge.meeting.leeway == :fixed,
    broken: cost.broken,
    occupied: cost.occupied,
    scraps: cost.scraps,
  }
}

const columns = [
  data_table.column("name", "Meeting"),
  data_table.column("broken", "Stretches broken", numeric: true),
  data_table.column("occupied", "Time taken", numeric: true),
  data_table.column("scraps", "Scraps made", numeric: true),
]

pub view Ranking() {
  var query = data_table.Query { page_size: max_meetings }

  live rows = List.filled_by(selection.ranking.size, i => row_for(selection.ranking[i], i + 1))
  live dearest = selection.ranking.map(charge => charge.cost.minutes()).max() else 0
  live table = data_table.table(@rows, row => row.name, columns, @query, on.query: @query = value)

  <section class="panel ranking" aria-labelledby="ranking-title">
    <hgroup>
      <h2 id="ranking-title">"Which meetings break it"</h2>
      <p>
        "Weekly totals for {words.head_count(scope.people.size)}"
        if scope.brush is none { "." } else { ", within {words.when(scope.region)}." }
      </p>
    </hgroup>
    <data_table.Table
      table={@table}
      label="Meetings"
      cards={false}
      class="meetings"
      empty="No meeting costs these people anything in these hours."
    >
      view cell(row, field) {
        match field {
          "name" => <Title row={row} dearest={@dearest}/>
          "broken" => <strong class="broken-count">{words.weekly_count(row.broken)}</strong>
          "occupied" => <span class="amount use-meeting">
            {words.weekly_duration(row.occupied)}
          </span>
          else => <span class="amount use-scrap">{words.weekly_duration(row.scraps)}</span>
        }
      }
    </data_table.Table>
  </section>
}

// On a narrow screen, the meeting's panel is below the table and may be out of sight.
fn select(name: Str) {
  selection.choose(name)
  if Window.matches_media("(max-width: 1199px)") { Window.scroll_into_view("meeting") }
}

// The bar is the meeting's whole cost, on a scale where `dearest` fills the column.
view Title(row: Row, dearest: Int) {
  scale = 100.0 / F64(max(dearest, 1))

  <div class="title">
    <span class="rank">{row.rank}</span>
    <button
      class="plain row-link name"
      aria-current={selection.meeting?.name == row.name}
      on.click={select(row.name)}
    >
      {row.name}
    </button>
    <small>
      {row.schedule}
      if row.is_fixed { " " <span class="badge">"Fixed"</span> }
    </small>
    <span class="cost" aria-hidden="true">
      <span class="use-meeting" style.width="{(F64(row.occupied) * scale).round_to(1)}%"></span>
      <span class="use-scrap" style.width="{(F64(row.scraps) * scale).round_to(1)}%"></span>
    </span>
  </div>
}

// Each person's days in one of the four weeks, with the sum that they come to.
import fields
import extra/data_table
import widgets/tabs
import ../rules/calendar { Person }
import ../rules/day { divide_day }
import ../rules/ground_rules { protected_spans }
import ../rules/reader { max_people }
import ../rules/split { Split, clear_afternoons, split_person }
import ../rules/times { Times, Week, Weekday, day_of, every_week, every_weekday, whole_week }
import ../state/scope
import ../state/workspace
import ../words
import ./day_strip { DayStrip }

data Row {
  id: Int,
  name: Text,
  meetings: Int,
  scraps: Int,
  focus: Int,
  working: Int,
  afternoons: Int,
}

Row is fields.Fields

fn row_for(person: Person, week: Week) -> Row {
  region = Times { ..whole_week, weeks: [week] }
  split = split_person(person, workspace.planned, region, scope.focus_length)
  Split { meetings, scraps, focus } = split
  afternoons = clear_afternoons(person, workspace.planned, weeks: [week])
  Row {
    id: person.id,
    name: person.name,
    meetings,
    scraps,
    focus,
    working: split.total(),
    afternoons,
  }
}

const day_fields = every_weekday.map(weekday => words.short_day(weekday))

const columns = [data_table.column("name", "Person", width: 176)].list()
  + day_fields.map(day => data_table.column(day, day, sortable: false, has_data: false))
  + [
    data_table.column("meetings", "Meetings", width: 96, numeric: true),
    data_table.column("scraps", "+ Scraps", width: 96, numeric: true),
    data_table.column("focus", "+ Focus", width: 92, numeric: true),
    data_table.column("working", "= Work", width: 88, numeric: true),
    data_table.column("afternoons", "Clear afternoons", width: 96, numeric: true),
  ]

pub view People() {
  var week: Week = 0
  var query = data_table.Query { page_size: max_people }

  live rows = scope.people.map(person => row_for(person, @week))
  live table = data_table.table(@rows, row => row.name, columns, @query, on.query: @query = value)

  <section class="panel people" aria-labelledby="people-title">
    <div class="row">
      <hgroup>
        <h2 id="people-title">"Everyone's week"</h2>
        <p>
          "Each strip runs from 08:00 to 18:00. Point at one, or Tab to it, to see what's in it."
          if scope.people.any(person => not person.protected.is_empty()) {
            " " <span class="key protected-key">"Protected time is still working time."</span>
          }
        </p>
      </hgroup>
      <tabs.Tabs
        id="weeks"
        class="end"
        aria-label="Week"
        items={every_week}
        selected={@week}
        on.select={@week = value}
      >
        view label(choice) { "Week {choice + 1}" }
      </tabs.Tabs>
    </div>
    <tabs.Panel id="weeks">
      <data_table.Table table={@table} label="People" cards={false} class="weeks">
        view cell(row, field) { <Cell row={row} field={field} week={@week}/> }
      </data_table.Table>
    </tabs.Panel>
  </section>
}

view Cell(row: Row, field: Str, week: Week) {
  person = workspace.original.people.get(row.id) else return

  match field {
    "name" => <span class="person">
      {person.name} <small>"{person.team} · {person.role}"</small>
    </span>
    "meetings" => <span class="sum use-meeting">{words.duration(row.meetings)}</span>
    "scraps" => <span class="sum use-scrap">{words.duration(row.scraps)}</span>
    "focus" => <span class="sum use-focus">{words.duration(row.focus)}</span>
    "working" => <span class="sum">{words.duration(row.working)}</span>
    "afternoons" => <span class="sum" class.use-focus={row.afternoons > 0}>{row.afternoons}</span>
    else => if day_fields.find(field) is some(weekday) {
      day = day_of(week, Weekday(weekday))
      booked = workspace.planned.filter(it => person.attends(it) and it.times.falls_on(day))
      <DayStrip
        uses={divide_day(person, booked, day, scope.focus_length)}
        meetings={booked}
        protected={protected_spans(person, day)}
      />
    }
  }
}

// The heat map, with its axes, its key and the buttons that set its brush.
import ../rules/brush { Brush }
import ../rules/day { Use }
import ../rules/split { split_people }
import ../rules/times { afternoon, all_day, every_weekday, morning, slots_a_day, slots_an_hour }
import ../state/scope
import ../state/workspace
import ../words
import ./heat_map { HeatMap }

pub view HeatPanel() {
  var lens = Use.scrap

  <section class="panel" aria-labelledby="heat-title">
    <hgroup>
      <h2 id="heat-title">"When the day breaks"</h2>
      <p>"Drag over some hours to rerank the meetings."</p>
    </hgroup>
    <div class="row key-row">
      <div class="segmented" role="group" aria-label="Colour by">
        for use in [Use.meeting, Use.scrap, Use.focus] {
          <button class="small" aria-pressed={@lens == use} on.click={@lens = use}>
            {words.use_name(use)}
          </button>
        }
      </div>
      <span class="scale end use-{@lens.name}">"Nobody" <span></span> "All"</span>
    </div>
    <div class="chart">
      <div class="days">
        for weekday in every_weekday {
          <Preset
            brush={Brush.over(weekday, weekday, all_day)}
            label={words.short_day(weekday)}
            class="ghost"
          />
        }
      </div>
      <div class="hours" aria-hidden="true">
        for slot in 0..=slots_a_day by slots_an_hour { <span>{words.clock(slot)}</span> }
      </div>
      <HeatMap lens={@lens}/>
    </div>
    <div class="row presets">
      <Preset brush={none} label="Whole week"/>
      <Preset brush={Brush.over(0, 4, morning)} label="Mornings"/>
      <Preset brush={Brush.over(0, 4, afternoon)} label="Afternoons"/>
    </div>
    <BrushedTime/>
  </section>
}

view Preset(brush: Brush?, label: Str, ...button) {
  live is_set = scope.brush?.region() == brush?.region()

  <button
    class="small"
    aria-pressed={@is_set}
    on.click={scope.set_brush(if @is_set { none } else { brush })}
    ...
  >
    {label}
  </button>
}

view BrushedTime() {
  live exact = split_people(scope.people, workspace.planned, scope.region, scope.focus_length)
  live split = @exact.weekly(max(scope.people.size, 1))

  <p class="brushed" role="status">
    <strong>"{words.when(scope.region)}: "</strong>
    if @exact.total() == 0 {
      "no working time."
    } else if @split.total() == 0 {
      "less than a minute of work each."
    } else {
      "{words.duration(@split.meetings)} of meetings, {words.duration(@split.scraps)} of scraps and "
      "{words.duration(@split.focus)} of focus time each."
    }
  </p>
}

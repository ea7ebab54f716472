// The week as a grid of quarter hours, which can be brushed with the pointer or the keys.
import ../rules/brush { Brush, Spot, spot_at }
import ../rules/day { Use }
import ../rules/heat { Cell, heat }
import ../rules/times { Span, Times, Weekday, afternoon, days_a_week, slots_a_day }
import ../state/scope
import ../state/selection
import ../state/workspace
import ../words

const day_percent = 100.0 / F64(days_a_week)
const slot_percent = 100.0 / F64(slots_a_day)

// `before` is the brush to go back to if the drag is interrupted.
data Drag { pointer: Int, anchor: Spot, before: Brush?, has_moved: Bool = false }

var drag: Drag? = none

fn spot_under(event: PointerEvent) -> Spot {
  spot_at(event.x / event.width, event.y / event.height)
}

fn begin_drag(event: PointerEvent) {
  if event.button != 0 or @drag is not none { return }
  @drag = Drag { pointer: event.id, anchor: spot_under(event), before: scope.brush }
}

fn continue_drag(event: PointerEvent) {
  held = @drag else return
  tip = spot_under(event)
  if event.id != held.pointer or (tip == held.anchor and not held.has_moved) { return }
  scope.set_brush(Brush { anchor: held.anchor, tip })
  @drag = Drag { ..held, has_moved: true }
}

// A click picks out an hour, or clears the brush if it's inside it.
fn end_drag(event: PointerEvent) {
  held = @drag else return
  if event.id != held.pointer { return }
  if not held.has_moved {
    is_inside = scope.brush is not none
      and scope.region.weekdays.has(held.anchor.weekday)
      and scope.region.span.has(held.anchor.slot)
    scope.set_brush(if is_inside { none } else { Brush.hour_at(held.anchor) })
  }

  @drag = none
}

fn cancel_drag() {
  if @drag.take() is some(held) { scope.set_brush(held.before) }
}

fn press(event: KeyEvent) {
  if event.key == "Escape" {
    if @drag is none { scope.set_brush(none) } else { cancel_drag() }
  }

  (days, slots) = arrow_step(event.key) else return
  if event.alt or event.ctrl or event.meta { return }
  event.prevent_default()
  scope.set_brush(match scope.brush {
    none => Brush.hour_at(Spot { weekday: 0, slot: afternoon.start })
    some(brush) => if event.shift {
      brush.stretched(days, slots)
    } else {
      brush.shifted(days, slots)
    }
  })
}

table arrow_step(key: Str) -> (Int, Int)? {
  "ArrowLeft"  => (-1, 0)
  "ArrowRight" => (1, 0)
  "ArrowUp"    => (0, -1)
  "ArrowDown"  => (0, 1)
  else         => none
}

fn describe(cell: Cell, weekday: Int, slot: Int) -> Text {
  shares = "{cell.percent(:meeting)}% meetings, {cell.percent(:scrap)}% scraps, {cell.percent(:focus)}% focus"
  "{words.short_day(weekday)} {words.clock(slot)}: {if cell.is_worked() { shares } else { "nobody is working" }}"
}

// `lens` is the use that the colour shows. The selected meeting and its best times are marked.
pub view HeatMap(lens: Use) {
  live columns = heat(scope.people, workspace.planned, scope.focus_length)

  <div
    class="heat-map use-{lens.name}"
    role="application"
    tabindex="0"
    aria-label="Heat map. The arrow keys move the brush, Shift resizes it and Escape clears it."
    on.pointerdown={begin_drag(event)}
    on.pointermove={continue_drag(event)}
    on.pointerup={end_drag(event)}
    on.pointercancel={cancel_drag()}
    on.keydown={press(event)}
  >
    for weekday, cells in @columns key weekday {
      <div class="column">
        for slot, cell in cells key slot {
          <div
            class="cell"
            class.unworked={not cell.is_worked()}
            style.--heat="{cell.percent(lens)}%"
            data-tip={describe(cell, weekday, slot)}
          ></div>
        }
      </div>
    }
    if scope.brush is not none {
      days = scope.region.weekdays
      <Frame class="brush" first={days[0]} width={days.size} span={scope.region.span}/>
    }
    if selection.meeting is some(meeting) {
      <Markers times={meeting.times} label="Now" use={:meeting}/>
    }
    for place, suggestion in selection.shortlist key place {
      <Markers times={suggestion.times} label={words.letter(place)} use={:focus}/>
    }
  </div>
}

view Markers(times: Times, label: Str, use: Use) {
  for weekday in times.weekdays {
    <Frame class="marker use-{use.name}" first={weekday} width={1} span={times.span} label={label}/>
  }
}

// A box over the map, that's `width` days wide.
view Frame(first: Weekday, width: Int, span: Span, label: Str = "", ...div) {
  <div
    style.left="{F64(first) * day_percent}%"
    style.width="{F64(width) * day_percent}%"
    style.top="{F64(span.start) * slot_percent}%"
    style.height="{F64(span.size()) * slot_percent}%"
    ...
  >
    {label}
  </div>
}

import widgets/dialog
import widgets/shortcuts { Command }
import widgets/toasts
import widgets/tooltips
import ./state/history
import ./state/workspace
import ./views/best_move_button { BestMoveButton }
import ./views/calendar_editor { CalendarEditor }
import ./views/filters { Filters, FocusLengths }
import ./views/glossary { Glossary }
import ./views/heat_panel { HeatPanel }
import ./views/meeting_panel { MeetingPanel }
import ./views/people { People }
import ./views/plan_panel { PlanPanel }
import ./views/ranking { Ranking }
import ./views/sample_notice { SampleNotice }
import ./views/summary { Summary }
import ./views/whole_plan_form { WholePlanForm }

// The plan and the calendars are only saved by a step (rules/steps.stet), by undoing or redoing
// one, or by sending back the saved moves that don't fit.
claim never uses Storage.set except [
  history.take_step,
  history.undo,
  history.redo,
  workspace.save_settled,
]

type Shortcut = undo | redo

const commands = [
  Command { id: Shortcut.undo, label: "Undo", keys: "mod+z" },
  Command { id: Shortcut.redo, label: "Redo", keys: "mod+shift+z" },
]

var listener = shortcuts.Listener()

fn press(event: KeyEvent) {
  match @listener.press(event, commands) {
    some(:undo) => history.undo()
    some(:redo) => history.redo()
    none => {}
  }
}

view Page() {
  <main on.keydown={press(event)}>
    <SampleNotice/>
    <header class="masthead">
      <div class="stack">
        <h1>"Meetings that " <span class="broken">"bre" <span>"ak"</span></span> " the day"</h1>
        <p>
          "A half-hour meeting can cost a whole afternoon, by cutting it into scraps too short to "
          "concentrate in. Find the meetings that do, and a better time for each."
        </p>
        <div class="row">
          <FocusLengths/>
          <CalendarEditor/>
        </div>
      </div>
      <Summary/>
    </header>
    <Filters/>
    <div class="toolbar">
      <BestMoveButton/>
      <WholePlanForm/>
    </div>
    <div class="board">
      <HeatPanel/>
      <Ranking/>
      <MeetingPanel/>
    </div>
    <PlanPanel/>
    <People/>
    <Glossary/>
    <tooltips.Tooltips/>
    <toasts.ToastList/>
    <dialog.ConfirmDialog/>
  </main>
}

import widgets/tooltips
import ./views/filters { Filters, FocusLengths }
import ./views/heat_panel { HeatPanel }
import ./views/meeting_panel { MeetingPanel }
import ./views/ranking { Ranking }
import ./views/summary { Summary }

view Page() {
  <main>
    <header class="masthead">
      <div class="stack">
        <h1>"Meetings that " <span class="broken">"bre" <span>"ak"</span></span> " the day"</h1>
        <p>
          "A half-hour meeting can cost a whole afternoon, by cutting it into scraps too short to "
          "concentrate in. Find the meetings that do, and a better time for each."
        </p>
        <FocusLengths/>
      </div>
      <Summary/>
    </header>
    <Filters/>
    <div class="board">
      <HeatPanel/>
      <Ranking/>
      <MeetingPanel/>
    </div>
    <tooltips.Tooltips/>
  </main>
}

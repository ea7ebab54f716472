// The other times when all of a meeting's attendees are free.
import ../rules/suggest { Suggestion }
import ../rules/times { Weekday, weekday_names }
import ../state/selection
import ../state/workspace
import ../words
import ./gain { Gain }
import ./once_button { OnceButton }

pub view Suggestions(name: Str, weekdays: [Weekday]) {
  var shows_all = false

  live total = selection.suggestions.size

  // A meeting with several days is only tried on those.
  live kept_days: Text? = if weekdays.size > 1 {
    words.listed(weekdays.map(day => weekday_names[day]))
  } else {
    none
  }

  <div class="heading">
    <h3>"Other times when everyone is free"</h3>
    if @kept_days is some(days) { <small>"It keeps its days: {days}."</small> }
    <small>"Focus time restored a week, for all who attend."</small>
  </div>
  if @total == 0 {
    <p class="empty">
      if @kept_days is some(days) {
        "No other time fits on {days}, given every attendee's hours and meetings. "
      } else {
        "No other time fits every attendee's hours and meetings on every occurrence. "
      }
      "Moving or removing another meeting may open one up."
    </p>
  } else {
    <ol class="options">
      for suggestion in if @shows_all { selection.suggestions } else { selection.shortlist }
          key suggestion.times {
        <Option name={name} suggestion={suggestion}/>
      }
    </ol>
  }
  if @total > selection.shortlist.size {
    <button class="link more" on.click={@shows_all = not @shows_all}>
      if @shows_all { "Show only the best" } else { "Show all {@total} times" }
    </button>
  }
}

view Option(name: Str, suggestion: Suggestion) {
  <li>
    <span class="letter">
      if selection.shortlist.find(suggestion) is some(place) { {words.letter(place)} }
    </span>
    <div class="what">
      <span class="when">{words.when(suggestion.times)}</span>
      <small class.warning={suggestion.losers > 0}>
        if suggestion.losers == 0 {
          "Nobody loses out"
        } else {
          "Worse for {words.head_count(suggestion.losers)}"
        }
      </small>
    </div>
    <Gain minutes={suggestion.restores}/>
    <OnceButton
      class="small"
      aria-label="Move to {words.when(suggestion.times)}"
      on.press={workspace.move(name, suggestion.times)}
    >
      "Move"
    </OnceButton>
  </li>
}

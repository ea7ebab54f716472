// The other times that keep a meeting's ground rules, when all its attendees are free.
import ../rules/calendar { Meeting }
import ../rules/effect { Effect }
import ../rules/suggest { Suggestion, shortage }
import ../rules/times { weekday_names }
import ../state/history
import ../state/selection
import ../state/workspace
import ../words
import ./gain { Gain }
import ./once_button { OnceButton }

pub view Suggestions(meeting: Meeting) {
  var shows_all = false

  live total = selection.suggestions.size

  // A meeting with several days is only tried on those.
  live kept_days: Text? = if meeting.times.weekdays.size > 1 {
    words.listed(meeting.times.weekdays.map(day => weekday_names[day]))
  } else {
    none
  }

  <div class="heading">
    <h3>"Other times when everyone is free"</h3>
    if @kept_days is some(days) { <small>"It keeps its days: {days}."</small> }
    <small>"Focus time restored a week, for all who attend."</small>
  </div>
  if @total == 0 {
    <NoTimes meeting={meeting} kept_days={@kept_days}/>
  } else {
    <ol class="options">
      for suggestion in if @shows_all { selection.suggestions } else { selection.shortlist }
          key suggestion.times {
        <Option name={meeting.name} suggestion={suggestion}/>
      }
    </ol>
  }
  if @total > selection.shortlist.size {
    <button class="link more" on.click={@shows_all = not @shows_all}>
      if @shows_all { "Show only the best" } else { "Show all {@total} times" }
    </button>
  }
}

view NoTimes(meeting: Meeting, kept_days: Text?) {
  live reason = shortage(meeting, workspace.original.people, workspace.planned)

  on_days = if kept_days is some(days) { " on {days}" } else { "" }

  <p class="empty">
    match @reason {
      :none_allowed => "Its ground rules leave no other time{on_days}."
      :free_times_barred => "Its ground rules leave none of the other times{on_days} when everyone is free."
      :none_free
        if kept_days
          is none => "No other time fits every attendee's hours and meetings on every occurrence."
      :none_free => "No other time fits{on_days}, given every attendee's hours and meetings."
    }
    if @reason != :none_allowed { " Moving or removing another meeting may open one up." }
  </p>
}

view Option(name: Str, suggestion: Suggestion) {
  <li>
    <span class="letter">
      if selection.shortlist.find(suggestion) is some(place) { {words.letter(place)} }
    </span>
    <span class="when">{words.when(suggestion.times)}</span>
    <Gain minutes={suggestion.restores}/>
    <OnceButton
      class="small"
      aria-label="Move to {words.when(suggestion.times)}"
      on.press={history.take_step(:move(name, suggestion.times))}
    >
      "Move"
    </OnceButton>
    if suggestion.losers.is_empty() {
      <small>"Nobody loses out"</small>
    } else {
      <Losers losers={suggestion.losers}/>
    }
  </li>
}

// A large meeting can have dozens, so more than a couple are folded away.
view Losers(losers: [Effect]) {
  <details class="losers" open={losers.size <= 2}>
    <summary class="warning">"Worse for {words.head_count(losers.size)}"</summary>
    for sentence in words.losses(losers) { <small>{sentence}</small> }
  </details>
}

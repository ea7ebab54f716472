// A dialog in which to read the calendars, or write your own.
import browser
import icons { Icon }
import router
import extra/code_view { CodeField, Mark }
import widgets/dialog
import ../rules/reader { first_mistake }
import ../sample { sample_text }
import ../state/history
import ../state/own_calendars
import ../state/workspace

var is_open = false
var opened_with = ""
var typed = ""

// Since the editor opened, they've been told that their calendars would be replaced, and agreed.
var has_agreed = false

live has_edits = @is_open and @typed != @opened_with
live mistake = first_mistake(@typed)

fn whole_line(line: Size) -> Mark {
  Mark { line, start: 0, end: @typed.lines().get(line - 1)?.size else 0 }
}

fn open() {
  @opened_with = workspace.text
  @typed = workspace.text
  @has_agreed = false
  @is_open = true
}

action save() {
  skip if running

  if @mistake is not none { return }
  workspace.catch_up()
  newest = copy workspace.text
  if newest != @opened_with and newest != @typed {
    is_meant = await dialog.confirm(
      "Replace the newer calendars?",
      detail: "They've changed since you began editing, perhaps in another tab.",
      accept: "Replace",
      decline: "Keep editing",
      is_destructive: true,
    )
    if not is_meant { return }
  } else if own_calendars.are_lost_by_saving(@typed) and not @has_agreed {
    if not await own_calendars.ask_to_replace() { return }
  }

  if @typed == newest or history.take_step(:rewrite(newest, @typed)) { @is_open = false }
}

fn may_discard() -> Bool {
  not @has_edits
    or await dialog.confirm(
      "Discard your edits?",
      accept: "Discard",
      decline: "Keep editing",
      is_destructive: true,
    )
}

action close() {
  skip if running

  if await may_discard() { @is_open = false }
}

action start_from_sample() {
  skip if running

  workspace.catch_up()

  // A save that's too damaged to open may have had calendars in it.
  if own_calendars.are_lost_by_saving(sample_text) or workspace.is_damaged {
    if not await own_calendars.ask_to_start_from_sample(@has_edits) { return }
    @has_agreed = true
  } else if not await may_discard() {
    return
  }

  @typed = sample_text
}

task protect_edits {
  run while @has_edits

  await router.ask_before_leaving("Discard your edits?")
}

// The code field takes Tab for indenting, and only frees it after Escape, which closes this dialog.
// Calendars have no indents, so the field never hears the key, and the browser moves the focus.
fn let_tab_leave(form: HTMLElement) {
  form.on_keydown(event => if event.key == "Tab" { event.stop_propagation() }, capture: true)
}

pub view CalendarEditor() {
  <button class="ghost" on.click={open()}>
    <Icon name={icons.calendar_cog}/>"Edit the calendars"
  </button>
  if @is_open {
    <dialog.Dialog class="editor" aria-labelledby="editor-title" on.close={close()}>
      <form on.submit={save()} on.mount={let_tab_leave(element)}>
        <h2 id="editor-title">"The calendars"</h2>
        <p class="muted">
          "They repeat every four weeks, Monday to Friday, in quarter hours from 08:00 to 18:00. "
          "Invite people, teams, roles or everyone. What you write stays in this browser."
        </p>
        <GroundRulesHelp/>
        <CodeField
          aria-label="Calendars"
          value={edit @typed}
          marks={if @mistake is some(found) { [whole_line(found.line)] } else { [] }}
        />
        <p class="danger mistake" role="status">
          if @mistake is some(found) { "Line {found.line}: {found.message}" }
        </p>
        <footer>
          <button
            type="button"
            class="ghost"
            disabled={@typed == sample_text}
            on.click={start_from_sample()}
          >
            "Start from the sample"
          </button>
          <button type="button" on.click={close()}>"Cancel"</button>
          <button class="primary" disabled={@mistake is not none}>"Use these calendars"</button>
        </footer>
      </form>
    </dialog.Dialog>
  }
}

view GroundRulesHelp() {
  <section class="help" aria-labelledby="help-title">
    <p>
      <strong id="help-title">"Ground rules"</strong>
      " limit what a plan may change. Write their times like a person's hours. A meeting that's "
      "already outside its window or in protected time can stay, and can be put back there."
    </p>
    <dl>
      <dt><code>"meeting … | fixed"</code></dt>
      <dd>"It can't be moved or removed."</dd>
      <dt><code>"meeting … | within Mon-Fri 09:00-11:00"</code></dt>
      <dd>"It can only move to where every occurrence is wholly inside that window."</dd>
      <dt><code>"protect Wed 13:00-18:00 | everyone"</code></dt>
      <dd>
        "No meeting of theirs can move onto that time. Name them like attendees, below the people."
      </dd>
    </dl>
  </section>
}

# Meetings That Break the Day

A calendar dashboard that charges recurring meetings for the long working stretches they destroy, as well as for the time they take. It opens on a made-up government digital team of 18. Each has exactly ten hours of meetings a week, and nobody has a clear afternoon.

It's a page with no server, written in Stet. Stet's pages are experimental, and this one has only been tried in Chromium.

    stet run --watch       # serves it at http://127.0.0.1:8080, with Node 22.15 or later
    stet test --scripts    # some of the tests need Chromium
    stet prove
    stet release           # writes the site to site/dist

## Using it

1. **Click a team or a role, or drag across the heat map,** to rerank the meetings. On the map, the arrow keys move the brush, Shift resizes it and Escape clears it.
2. **Select a meeting** to see a day with it and without it, the other times when everyone is free, and the focus time that each would restore. The best of those are lettered on the map.
3. **Move it, remove it or excuse someone from it,** or press **Make the best move** or **Make a whole plan**. Your plan lists the changes and what they restore together. It's kept in the browser, and has Undo (Ctrl or ⌘ Z).
4. **Edit the calendars** to try your own team, or to set ground rules. They're lines of text, as in [site/src/sample.txt](site/src/sample.txt). Tab and Shift Tab leave the text, and don't indent it.

With forced colours (high contrast), the heat map, the day strips, the bars and their keys keep their usual light or dark colours, and the rest of the page takes yours.

## What the figures mean

- Calendars repeat every four weeks, Monday to Friday, in quarter hours from 08:00 to 18:00.
- **Focus time** is working time in a free stretch of at least two hours, or 1h 30m or 3h if you choose. Other free working time is **scraps**. Lunch ends a stretch.
- A meeting **breaks** a stretch that would be focus time without it, and has none left with it. The ranking goes by stretches broken, and then by time taken plus scraps made.
- Each meeting is charged as if it alone were removed. So two on the same afternoon can hide each other's damage, and the rows don't add up. Two at the same time each break no stretch, since removing either frees nothing.
- A brush counts the damage within its hours, even from a meeting outside them. What a move or a removal restores is always for all the attendees and the whole week.
- A moved meeting keeps its length and its weeks, and also its days if it has several. Its list of times then names those days, and so does the message when no other time fits.
- A meeting outside someone's hours costs them nothing. So a move can add to meeting time, by letting a part-timer come or by ending an overlap. One that's outside all its attendees' hours, as at lunch, isn't ranked, so can't be selected.
- A **clear afternoon** has no meeting from 13:00, and at least two hours of work.
- Weekly figures are averages of the four weeks, rounded to the minute. The parts are rounded so that they add up, which can shift one by a minute when another changes. Those in "Everyone's week" are for one week, and are exact.
- Someone **loses out** if they have less focus time at the chosen focus length, or fewer clear afternoons, over the four weeks. Each listed time says who would lose what, and can still be chosen. Of two times that restore the same, the one where fewer people lose out comes first, and then the nearer.
- **Make the best move** picks from the ranked meetings, and only makes a move where nobody loses out. A tie goes to the meeting that's ranked higher.

## Ground rules

    meeting Supplier review | Fri 13:30-14:30 | Grants | fixed
    meeting Grants stand-up | Mon-Thu 10:30-10:45 | Grants | within Mon-Fri 09:00-11:00
    protect Wed 13:00-18:00 | everyone

- A **fixed** meeting can't be moved or removed. It's still ranked, and is marked as fixed.
- A meeting with a **window** can only move to where every occurrence lies wholly inside it. Parts of a window that touch or overlap count as one. A meeting can't be both fixed and have a window.
- No meeting can move onto any part of an attendee's **protected time**. That's still working time, and "Everyone's week" marks it.
- Windows and protected times are written like a person's hours, and those protected are named like attendees. So `protect` lines come after all the people, as meetings do.
- A meeting may already be outside its window or in protected time. It can stay, and **Put back** always returns it there. Its list of times only has those that keep the rules, so doesn't offer that one.
- A meeting's panel gives its own rule and all its attendees' protected times. If its list is empty, it says whether the rules leave no time at all, or just none of those when everyone is free.
- Ground rules by themselves change nobody's meetings, scraps or focus time, and no meeting's cost.

## Excusing someone

- A meeting's panel lists everyone who's invited, in the calendars' order, and folds a list of more than six. Beside **Excuse** is the focus time a week that this would give that person, with the rest of the plan as it is.
- Someone who's excused attends none of the meeting's occurrences, and counts as not invited in every figure, head count, listed time and ground rule. They stay in the list, with **Invite back**.
- **Someone can only be excused if another attendee is at work** for some part of some occurrence, and the page says why not. That goes by the meeting's time in the calendars, even if it's been moved, since it may go back. A single occurrence may still have nobody there.
- If none of those invited is at work at that time, anyone but the last attendee can be excused. People can be excused from a fixed meeting.
- Excusing and inviting back are each a step in the plan, and leave the calendars' text alone. Either one keeps that meeting selected for as long as it's ranked. If it stops being ranked for anyone, **Put back** is the way to invite people back.
- A meeting has one line in the plan, whose "alone" figure is for its move and its excused people together. Those that only have people excused are listed last. Removing the meeting replaces both, and **Put back** restores its time and its people.
- **Inviting someone back can spoil a move,** of that meeting or of another of theirs. The move then goes back, as under "The plan". People stay excused when their meeting goes back, or is moved to its own time.
- "Make the best move" and a whole plan excuse nobody and invite nobody back.
- Editing the calendars keeps someone excused while the meeting has the same name and times, and still invites a person of that name. If that wouldn't leave the attendee that the rules above ask for, everyone is invited back. The step's message names each person who's dropped, and their meeting.
- A saved plan may excuse someone who isn't invited, as when the sample stands in for calendars that can't be read, or so many that it doesn't leave that attendee. That has no effect and isn't shown. It stays saved until that meeting's people are next changed, or it's removed or put back, or the calendars are edited. If that edit leaves the attendee that's asked for, the excuse applies again, without a message.

## A whole plan

- It starts from your plan and makes one best move after another, until its limit or until none is left. The limit is from 1 to 120 meetings, and is 8 whenever the page opens. It reranks each time, with the team, role and brush that were chosen when it began.
- It passes over any meeting that has been moved, by you or by itself, and removes nothing. It may move one whose only change is that people are excused. Nobody loses out by it, even if it's stopped.
- **Stop** keeps the moves that have been found so far. They all enter the plan as one step, with one Undo, and there's no step if there are none. The message says how many moved, what they restore together and why it ended.
- If the plan or the calendars change meanwhile, in any tab, or the focus length does, nothing is moved and the page says so. Each tab has its own focus length, so choosing one in another tab changes nothing here.

## The plan

- **A move that has stopped fitting goes back** to its meeting's time in the calendars, as can happen when another meeting is put back, someone is invited back or the calendars are edited. All those that don't fit go together, then any that this spoils, and so on. A move or a removal that breaks a ground rule goes back in the same way, and its message names the rule. Other removals stay, and so do clashes that the calendars themselves have. The step's message gives one reason for each, and stays until it's dismissed or the plan changes again. One Undo restores it all, and Redo repeats the message.
- A saved plan with such changes is treated the same way when the page opens, or hears of it from another tab. The page says so, and that can't be undone.
- Editing a meeting's name or times drops its change and its excuses, and the step's message names it.
- Tabs share one plan. A move is refused if another tab has spoiled it meanwhile. One that still fits is made, even if it now restores less than a tab that was frozen had shown. Another tab's change clears this one's Undo, and the editor asks before it replaces calendars that were saved while it was open.

## The calendars

- Teams or roles whose names differ only in case, in space at the ends or in how an accent was typed are the same. Inside such a name, wherever it's written, any run of spaces, tabs or no-break spaces counts as one space. **Any other slip still makes a different team or role,** such as `Productmanager`. People's and meetings' names, and "everyone", have to match exactly.
- **An attendee's name has to mean just one set of people.** One that could mean two, as a person, a team, a role or "everyone", is refused at the meeting's line. It's accepted if they're all the same people, or no meeting uses it. A person's, team's or role's name can't have a comma, though a meeting's can.
- **If the saved calendars can't be read,** the page shows the sample and says so, with the line and the mistake, until they're mended or replaced. Their text is kept, and the editor opens on it. If what's saved is too damaged to find the text in, the page says that instead, until the next change. That takes its place without a question, but a copy stays in the browser's storage, as `workspace.unread`.
- The plan that was saved with unreadable calendars is kept for when they're mended. The exception is a change to a meeting that has the name of one of the sample's, which is shown on the sample meanwhile. If it doesn't fit there, or breaks one of the sample's ground rules, it goes back for good at the next change to the plan. If the two meetings' times differ, it's dropped on mending. The page says so both times.
- **The sample never replaces your own calendars without a question,** even if they have a mistake. **Start from the sample** asks once, and yours stay saved until you use the new ones. The page also asks if you use the sample's text without that button, and before an Undo that would go back to the sample. Redo doesn't ask again.
- The page asks before edits to the calendars are discarded, and before it's left with a change that couldn't be saved.

## Limits

- Calendars can have up to 60 people, 120 meetings and 60 `protect` lines.
- The sample takes under 0.1 s for a new brush, 0.4 s for **Make the best move** and about 1 s for a whole plan of eight moves. With 60 people in six teams and 120 meetings, those take about 0.25 s, 2 s and 5 to 10 s, and a whole plan of 45 moves took 30 s.
- If everyone attends everything, a brush takes up to 1 s and each best move about 17 s. Sending back a chain of 119 moves, each spoiled by the last, then adds about 10 s to a step.
- Excusing someone takes under 0.1 s on the sample, and up to about 1 s with 60 people and 120 meetings, even with nearly everyone excused from everything. If everyone attends everything and has different hours each day, it takes about 2.5 s.
- A whole plan is searched for in a Web Worker, whose script is fetched when it's needed. If it can't be, the page says so.
- The plan and the calendars are kept in the browser's ordinary storage. A browser that's killed can lose the last minute of saves, and whatever is in the editor.

## The rules, and how they're checked

### Proved

These hold for any calendars, at whichever focus length is chosen. A meeting's attendees are those who aren't excused. A **step** is a move, a removal, an excuse, inviting or putting back, a whole plan or an edit to the calendars. The files are in site/src/rules.

#### The figures

- **Meetings, scraps and focus time add up exactly to each person's working minutes, with overlaps counted once.** So do the figures for a brush, and the rounded parts of an average week. Focus time and clear afternoons are counted as defined above. (day.stet, split.stet)
- **A meeting's stretches broken, time taken and scraps made are as defined above,** for the chosen people and hours. It's never charged for a stretch or a scrap unless removing it would give focus time back. (damage.stet, cost.stet)
- **The ranking is in order of those costs,** and only leaves out meetings that cost nothing. (cost.stet)
- **Removing several meetings is recalculated as a whole.** A plan's gain is the focus time with all its changes, less the focus time with none. Removals never lessen anyone's focus time. (plan.stet)
- **The heat map counts each person's quarter hour once in each week,** under the right use. A brush covers just the days and hours between its corners. (heat.stet, brush.stet)
- **Ground rules change nobody's meetings, scraps or focus time, and no meeting's cost.** (damage.stet)

#### Moving a meeting

- **A suggested time fits every attendee's hours on every occurrence,** clashes with none of their other meetings, and keeps the ground rules. The full list has every such time that the meeting could move to, best first. If there's none, the reason that's given is true. (suggest.stet, ground_rules.stet)
- **The lettered times begin with the best, and don't overlap.** A better time is only left out if it overlaps a lettered one that's at least as good. (suggest.stet)
- **A move does what its listing says.** It restores that much focus time, and just the people who are named lose out, by the amounts given. A move is accepted if its time would be listed, and otherwise refused. (suggest.stet, effect.stet, steps.stet)
- **Nobody loses out by a meeting's best move.** It restores the most of any time where nobody loses out, and is found whenever such a time restores anything. Choosing which meeting **Make the best move** moves is only tested. (best_move.stet)
- **Nobody loses out by a whole plan, wherever it's stopped.** It only adds moves, to the plan and the calendars that it began from. It keeps to its limit, and its count and its gain are exact. Each move is the best among the ranked meetings that haven't been moved, and it only runs out when none of those has a best move. (draft.stet, steps.stet)

#### Excusing someone

- **Excusing someone never lessens their focus time, and changes nobody else's meetings, scraps or focus time.** They gain exactly the figure that's worked out for them. (excuses.stet, steps.stet)
- **An attendee can be excused just when another is left, who's at work during the meeting if anyone invited is. Anyone who's excused can be invited back.** Neither changes who else attends what. The page only offers either while the meeting is ranked. (steps.stet)
- **Every meeting that's held has at least one attendee,** whatever the plan. (reader.stet, plan.stet)
- **If anyone who's invited to a meeting is at work during it in the calendars, so is one of its attendees,** whatever the plan. That may be for just part of one occurrence. (plan.stet)
- **People stay excused** until they're invited back, their meeting is removed or put back, or an edit drops them. An edit keeps them if the meeting has the same name and times, still invites them and has such an attendee left. It lists everyone else as dropped. (plan.stet, steps.stet)

#### The plan and the calendars

- **After any step, the plan keeps the ground rules, and every move fits** its attendees' hours and other meetings. So does a saved plan, once the changes that don't fit have gone back. (steps.stet, setbacks.stet)
- **A change only goes back if it breaks a ground rule or doesn't fit, and is listed with a true reason.** Two moves that clash both go. Moving, removing, excusing and a whole plan never spoil another change. (setbacks.stet, steps.stet)
- **No change is lost without a word.** A step on one meeting leaves the others' changes alone, and an edit keeps those whose meetings have the same name and times. The exceptions are the changes that go back. Those, and any that an edit drops, are listed. (plan.stet, steps.stet)
- **A step that's refused changes nothing.** Putting back is never refused, and no step is refused for what it would send back. An edit is refused if it can't be read, or would replace calendars other than those it was meant to. (steps.stet)
- **An attendee's name is only accepted if it means just one set of people,** whether it's taken as a person, a team, a role or "everyone". Finding those people and inviting them is only tested. (reader.stet)

The proofs also cover what these rules rest on: no two meetings share a name (calendar.stet), and the definitions of who works and who's booked agree with a second wording, by the clock (definitions.stet).

The compiler checks that only a step, Undo, Redo and sending back saved moves can save the plan or the calendars. What those last three save is only tested. (site/src/app.stet)

### Where the proofs stop

- **"Nobody loses out" is for the focus length that was chosen at the time.** Someone may have less focus time at another length, and may spend longer in meetings.
- **A figure is exact for the plan that it was worked out from.** In a tab that has missed another's change, a move or an excuse may give more or less than was shown.
- A move that's written into the browser's storage by hand has to fit, but may not have its meeting's length or weeks.
- The proofs are about the rules' answers, and not what the page draws. They don't rule out a crash, or a calculation that never ends.

### Only tested

- That the views give the rules the right people, plan, hours and focus length, and draw their answers. The page tests read the figures back from a small office that was worked out by hand (site/src/helpers.tests).
- That calendars and their ground rules are read as they were meant. Generated ones are written out and read back.
- That a team or a role is the same however it's spaced, which is tried on generated runs of spaces.
- Which of two equally good moves is made.
- That a step's message names what went back and why, and what an edit dropped.
- Which meetings count as the same when unreadable calendars are mended, and so which changes and excuses are kept.
- Saving, Undo, and tabs that share a plan, including one that has missed another's change or failed to save its own. That the page shows only changes that fit and keep the ground rules after Undo, Redo, a reload or another tab's save is tried on generated plans.
- That a whole plan is given the team, role, brush and focus length that were chosen, shows its progress, stops, and is dropped when something changes under it. Its speed, and its message when the worker can't be loaded, were only tried by hand.
- That the page lists a meeting's people with their figures, says who can't be excused and why, and gives each meeting one line in the plan with its "alone" figure.
- That **Put all back** only invites back the people who are shown as excused, while the sample stands in.
- That the page shows the ground rules, the fixed meetings, the protected time and who would lose what.
- That the page says when the sample is standing in, and keeps the saved text.
- That the page asks before typed calendars are lost, another tab's are replaced or the sample replaces your own, and that the keyboard can reach the tooltips and every button, in the editor too.
- That the pictures show and the text can be read with forced colours, light and dark, as Chromium emulates them (test/forced_colours.mjs).
- Moving the brush, choosing the hardest hit day, and putting figures into words.

The splits, the ranking, the gains and losses, the ground rules, whole plans, excuses and the changes that go back are also compared, on generated calendars, with a plain model that counts every minute (rules/model.tests). So are the page's own ranking, weekly sums and gains from removals.

## The code

In site/src, rules/ has plain functions and their claims, state/ has what the page remembers, and views/ has what it draws.

It uses Stet's look, data tables, code field, dialogs, toasts, tabs, tooltips, shortcuts, undo and icons, and a worker. It leaves these parts:

- range_slider and gestures, since the brush is a rectangle of days and hours, and the map doesn't pan or zoom.
- combobox, since the teams and roles are few, and each one's button shows its own split.
- data_table for a meeting's people and times, which are short lists of buttons in a set order, with nothing to sort or page.
- panes, since the three panels rearrange themselves for the window.
- uploads, since calendars are typed or pasted, and nothing is sent.

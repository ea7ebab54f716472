# Meetings That Break the Day

A half-hour meeting can cost a whole afternoon, by cutting it into scraps too short to concentrate in. This page reads a team's calendars, ranks the recurring meetings by the long stretches that they break, and finds better times for them. It runs in the browser with no server, and keeps your work there.

## Starting it

The page is written in Stet, whose pages are experimental, and it has only been tried in Chromium. With Node 22.15 or later, run this and open http://127.0.0.1:8080:

    stet run --watch

It opens on the *sample*, a made-up government digital team of 18. Each has exactly ten hours of meetings a week, and nobody has a clear afternoon.

## An example

1. Press **Edit the calendars**, replace all the text with these lines, and press **Use these calendars**.

   ```
   person Ann | Web | Developer | Mon-Fri 09:00-12:00 13:00-17:00
   person Bo | Web | Designer | Mon-Fri 09:00-12:00 13:00-17:00
   meeting Planning | Mon 09:00-11:00 | everyone
   meeting Check-in | Tue 14:45-15:15 | Web
   ```

   The average week now has **2h 30m** of meetings, **4h 30m** of scraps and **28h** of focus time.

2. Look at the ranking. Check-in comes first, though it's the shorter meeting. Between Ann and Bo, it breaks **2** stretches a week, takes **1h** and makes **7h** of scraps. Planning also breaks 2, and takes 4h, but only makes 2h of scraps.
3. Click **Check-in**. Its panel shows Ann's Tuesday with it and without it, and lists other times when both are free. The first is **Mon 11:30–12:00**, for **+8h**.
4. Press **Move** beside that time. "Your plan" shows **+8h** of focus time a week. The average week now has **30m** of scraps and **32h** of focus time.

The same panel lets you remove a meeting, or excuse someone from it. **Make the best move** chooses a move for you, and **Make a whole plan** chooses several. To rerank the meetings for some people or hours, click a team or a role, or drag a *brush* across the heat map.

## Writing calendars

Calendars repeat every four weeks, Monday to Friday, in quarter hours from 08:00 to 18:00. Each line is a person, a meeting, some protected time or a comment, and all the people come first.

```
# person Name | team | role | hours
person Ann | Web | Developer | Mon-Fri 09:00-12:00 13:00-17:00
person Cy | Ops | Developer | Mon-Thu 09:00-17:00; Fri 09:00-12:00 weeks 1 3

# meeting Name | times | attendees, and optionally | fixed or | within hours
meeting Pairing | Tue Thu 14:00-15:00 weeks 2 4 | Ann, Cy
meeting Board | Mon 11:00-12:00 week 1 | everyone | fixed
meeting Stand-up | Mon-Thu 10:30-10:45 | Developer | within Mon-Fri 09:00-11:00

# protect hours | people
protect Wed 13:00-18:00 | Web
```

- **Hours** are days, then spans of time, and then the weeks if they aren't all four. Lunch is a gap between two spans, and a semicolon starts other days' hours. A meeting's times are written in the same way, with just one span.
- **Attendees,** and those whose time is protected, are people, teams, roles or `everyone`, separated by commas. So only a meeting's name can have a comma. No two people, and no two meetings, can have the same name.
- **The ground rules** are `fixed`, `within` and `protect`. A fixed meeting can't be moved or removed. A meeting with a *window* can only move to where every occurrence lies wholly `within` it, and parts of a window that touch or overlap count as one. A meeting can't have both. No meeting can move onto any part of an attendee's protected time.
- **Teams or roles are the same** if their names differ only in case, in space at the ends or in how an accent was typed. Inside such a name, any run of spaces, tabs or no-break spaces counts as one space. Any other slip, such as `Productmanager`, makes a different one. People's and meetings' names, and `everyone`, have to match exactly.
- There can be up to 60 people, 120 meetings and 60 `protect` lines.

It's proved that a name is only accepted as an attendee if it means just one set of people, whether it's taken as a person, a team, a role or `everyone`. A name with two meanings is only refused at a line that uses it. That, finding those people and the rest of reading calendars are only tested.

## The rules, and how they're checked

A rule that's **proved** holds for any calendars, at whichever focus length is chosen. Its claims are in the named modules of site/src/rules, and rest on definitions of who works and who's booked that are proved against the clock. The proofs cover the answers that are worked out, and don't rule out a crash or a calculation that never ends. It's **only tested** that the page asks about the right people, plan, hours and focus length, and draws the answers.

A meeting's *attendees* are those who are invited and aren't excused. A *step* is a move, a removal, an excuse, inviting or putting back, a whole plan or an edit to the calendars.

### The figures

Proved (day, split, damage, cost, heat, brush, plan):

- **Meetings, scraps and focus time add up exactly to each person's working minutes, with overlaps counted once.** So do the figures for a brush, and the rounded parts of an average week.
- *Focus time* is working time in a free stretch of at least the focus length, which is 2h unless you choose 1h 30m or 3h. Lunch ends a stretch. Other free working time is *scraps*, even if it's protected, since ground rules change nobody's time and no meeting's cost.
- A *clear afternoon* has at least two hours of work from 13:00, and no meeting during that work. Someone *loses out* if they have less focus time, or fewer clear afternoons, over the four weeks.
- A meeting *breaks* a stretch that would be focus time without it, and has none left with it. Each is charged as if it alone were removed, and never for a stretch or a scrap unless that would give focus time back. So two meetings can hide each other's damage, two at the same time break no stretch, and the rows don't add up.
- A meeting outside someone's hours costs them nothing. So a move can add to meeting time, by letting a part-timer come, as it can by ending an overlap.
- The ranking goes by stretches broken, and then by time taken plus scraps made, for the chosen people and hours. It only leaves out meetings that cost nothing, such as one at lunch.
- A brush covers just the days and hours between its corners, and counts the damage there even from a meeting outside them. The heat map counts each person's quarter hour once in each week, under the right use.
- **Removing several meetings is recalculated as a whole.** A plan's gain is the focus time with all its changes, less the focus time with none. Removals never lessen anyone's focus time.

Only tested:

- Weekly figures are averages of the four weeks, rounded to the minute, so one part can shift by a minute when another changes. Those in "Everyone's week" are for one week, and are exact.
- Only a ranked meeting can be selected. What a move or a removal restores is for all the attendees and the whole week, whoever is in view.

### Moving a meeting

Proved (suggest, ground_rules, effect, changes, best_move, draft):

- **A suggested time fits every attendee's hours on every occurrence,** clashes with none of their other meetings, and keeps the ground rules. The meeting keeps its length and its weeks, and its days if it has several.
- The full list has every such time, with those that restore the most first, and then those where fewer people lose out. If it's empty, its reason is true: the ground rules leave no time at all, they bar the times when everyone is free, or there are no such times.
- The lettered times begin with the best, and don't overlap. A better time is only left out if it overlaps a lettered one that's at least as good.
- A move is accepted just if its time would be listed, even if someone loses out. It restores what its listing says, and just the people who are named lose out, by the amounts given.
- A meeting's *best move* restores the most of any time where nobody loses out, and is found whenever such a time restores anything.
- A whole plan starts from yours, and adds nothing but one best move after another. Each is the best among the meetings that are then ranked and haven't been moved, by you or by it. It ends at its limit, or when none of those has a best move. Nobody loses out wherever it's stopped, and its count and its gain are exact.

Only tested:

- Of two times that are otherwise equal, the nearer comes first. If a meeting keeps its days, its list names them, and so does the message when no time fits.
- **Make the best move** makes whichever ranked meeting's best move restores the most, even if that meeting has already moved. It changes nothing else. Here and in a whole plan, a tie goes to the meeting that's ranked higher.
- A whole plan keeps to the team, role and brush that were chosen when it began. Its limit is from 1 to 120 meetings, and is 8 whenever the page opens. It shows its progress, and **Stop** keeps the moves found so far. They make one step, or none if there are none, and the message says how many moved, what they restore and why it ended.
- If the plan or the calendars change during a whole plan, in any tab, or this tab's focus length does, nothing is moved and the page says so. The same goes for the best move, if what it was worked out from has changed.
- A fixed meeting is still ranked, and is marked. A meeting's panel gives its own ground rule and its attendees' protected times, which "Everyone's week" marks too.

### Excusing someone

Proved (excuses, plan):

- Someone who's excused attends none of the meeting's occurrences, and counts as not invited in every figure, listed time and ground rule. They gain exactly the focus time that's worked out for them, which is never a loss, and nobody else's figures change.
- **An attendee can be excused just if enough others are left,** even from a fixed meeting. One has to be left. If anyone who's invited is at work for some part of some occurrence, one of those has to be. That goes by the meeting's time in the calendars, since a move may go back, and a single occurrence may still have nobody there.
- No plan leaves a meeting without enough attendees, even one that was saved by hand.
- Anyone who's excused can be invited back. Neither step changes who else attends what, or the calendars' text.
- People stay excused until they're invited back, their meeting is removed or put back, or an edit drops them.

Only tested:

- A meeting's panel lists everyone who's invited, in the calendars' order, and folds a list of more than six. It gives what each would gain with the rest of the plan as it is, and says why anyone can't be excused. Those who are excused stay listed, with **Invite back**, but aren't in the head count.
- Either step keeps the meeting selected for as long as it's ranked. If it stops being ranked, **Put back** is the way to invite people back.
- A saved excuse is ignored, and isn't shown, if that person isn't invited or the meeting's excuses don't leave enough attendees. It stays saved until that meeting's people are next changed, it's removed or put back, or the calendars are edited. **So an ignored excuse can apply again after an edit,** with no message, as when the edit gives the remaining attendee hours at that time.

### The plan

Proved (steps, setbacks, changes, edits):

- **After any step, the plan keeps the ground rules, and every move fits** its attendees' hours and other meetings. A change that doesn't *goes back*, so that its meeting is at its time in the calendars. All such changes go together, including both of two moves that clash, then any that this spoils, and so on. No other change goes back, and each is listed with a true reason.
- Putting back, inviting back or an edit can spoil a change, of that meeting or another. Moving, removing, excusing and a whole plan never do.
- **Put back** restores a meeting's time and its people, and is never refused. So a meeting can stay at its own time, or return to it, even if that clashes, is outside its window or is protected. Removing a meeting replaces its move and its excuses.
- A step on one meeting leaves the others' changes and excuses alone, apart from the changes that go back.
- An edit drops a meeting's change and its excuses if it no longer has the same name and times. It also drops an excuse if nobody of that name is invited, and all of a meeting's if they wouldn't leave enough attendees. It keeps the rest, and lists all that it drops.
- A step that's refused changes nothing, and none is refused for what it would send back. An edit is refused if it can't be read, or would replace calendars other than those it was meant to.

Only tested:

- Each meeting has one line in the plan, whose "alone" figure is for its move and its excused people together. Those that only have people excused come last.
- A step's message names what was dropped, and gives one reason for each change that went back, naming the ground rule if it broke one. If anything went back, the message stays until it's dismissed or the plan changes again, and Redo repeats it. One Undo restores the whole step.
- Changes in a saved plan go back in the same way when the page opens, or hears of it from another tab. The page says so, and that can't be undone.

### Saving

The compiler checks that only a step, Undo, Redo and sending back saved changes can save the plan or the calendars (site/src/app.stet). The rest is only tested.

- Tabs share the plan and the calendars, but each has its own focus length. Another tab's change clears this one's Undo. A move that it has spoiled is refused, and one that still fits is made.
- **The sample never replaces your own calendars without a question,** even if they have a mistake. **Start from the sample** asks once, and yours stay saved until you use the new ones. The page also asks if you use the sample's text without that button, and before an Undo that would go back to the sample. Redo doesn't ask again.
- The page asks before it discards your edits, replaces calendars that were saved while the editor was open, or is left with a change that couldn't be saved.
- **If the saved calendars can't be read, the sample stands in** until they're mended or replaced. The page says so, with the line and the mistake, and the editor opens on their text.
- Their plan is kept for when they're mended, and **Put all back** only takes back what's shown. But a change to a meeting that has the name of one of the sample's is shown on the sample meanwhile. If it doesn't fit there or breaks a ground rule, it goes back for good at the next change to the plan. If the two meetings' times differ, it's dropped on mending. The page says so both times.
- If a save is too damaged to open, the page shows the sample and says that instead. The next change replaces it without a question, but a copy stays in the browser's storage, as `workspace.unread`.

### The keyboard and high contrast

These are only tested.

- The keyboard can reach every button and tooltip. Ctrl Z or ⌘ Z is Undo, and with Shift it's Redo. On the heat map, the arrow keys move the brush, Shift resizes it and Escape clears it. In the editor, Tab and Shift Tab leave the text, and don't indent it.
- With forced colours, as Chromium emulates them, the heat map, the day strips, the bars and their keys keep their usual light or dark colours. The rest of the page takes yours.

## Known limits

- "Nobody loses out" is only for the focus length that was chosen at the time. Someone may have less focus time at another length, and may spend longer in meetings.
- A figure is exact for the plan that it was worked out from. In a tab that has missed another's change, a move or an excuse may give more or less than was shown.
- An "alone" figure can be for a move that only fits because of the plan's other changes.
- An empty list of times can suggest making room where none would help, as when an attendee never works on one of the meeting's days.
- The list of what an edit dropped goes after six seconds, and Redo doesn't repeat it, unless something also went back.
- A second Enter on **Remove** removes the next meeting too, and a double click on **Make the best move** can make two moves.
- **Make the best move** nearly stops while its tab is hidden.
- A whole plan's limit that's out of range only gets "This isn't valid." Its search runs in a Web Worker, whose script is fetched when it's needed. The page says so if that fails, which was only tried by hand.
- A touch screen can't show the tooltips of the day strips or the heat map. "Everyone's week" cuts off a long name with no mark.
- While the sample stands in, excusing someone from one of its meetings erases the saved excuses for your own meeting of that name, with no message.
- One damaged entry in a saved plan makes the whole save too damaged to open, though the calendars' text is whole. A move that's written into a save by hand has to fit, but may not have its meeting's length or weeks.
- If a tab's save fails and another tab then saves, the first goes on failing, and has no way to save its work. A browser that's killed can lose the last minute of saves, and whatever is in the editor.

Large calendars are slow. These rough times were taken by hand:

| | The sample | 60 people in six teams, 120 meetings | The same, with everyone in every meeting |
|-|-|-|-|
| A new brush | under 0.1 s | 0.25 s | 1 s |
| Excusing someone | under 0.1 s | up to 1 s | 2.5 s, if hours differ each day |
| The best move | 0.4 s | 2 s | 17 s |
| A whole plan | 1 s for 8 moves | 5 to 10 s for 8 moves, 30 s for 45 | 17 s for each move |

In the last column, sending back a chain of 119 moves, each spoiled by the last, adds about 10 s to a step.

## Working on it

    stet test --scripts    # some of the tests need Chromium
    stet prove
    stet release           # writes the site to site/dist

In site/src, rules/ has plain functions and their claims, state/ has what the page remembers and does, and views/ has what it draws. A press reaches state/history.stet as a step, which rules/steps.stet takes, state/workspace.stet saves and messages.stet puts into words.

Each module's lemmas and proof steps are in rules/proofs/, and its code just cites them. Some of those lemmas state rules, such as that a move restores what its listing says. Spec functions, rules/definitions.stet and the slow model in rules/model.tests say things a second way on purpose, so never merge them with the code that they check. The tests compare the rules and the page's figures with that model on generated calendars, and with a small office that was worked out by hand (site/src/helpers.tests).

The page uses Stet's look, data tables, code field, dialogs, toasts, tabs, tooltips, shortcuts, undo and icons, and a worker. It leaves these parts:

- range_slider and gestures, since the brush is a rectangle of days and hours, and the map doesn't pan or zoom.
- combobox, since the teams and roles are few, and each one's button shows its own split.
- data_table for a meeting's people and times, which are short lists of buttons in a set order, with nothing to sort or page.
- panes, since the three panels rearrange themselves for the window.
- uploads, since calendars are typed or pasted, and nothing is sent.

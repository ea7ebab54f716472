# Reviews

## 2027-01-09, at 60e5def

**No bug found.** The gaps below are for the owner to decide.

### What was tried

All of it was on the built page, in Chromium.

- 79 random sessions of 40 actions, compared after each action with a separate model written from README.md: the ranking, the average week, the plan, the figures beside Excuse and the full list of times. They mixed excuses, moves, removals, edits, ground rules, best moves, whole plans, Undo, Redo and reloads, with names such as `__proto__`, `2027` and emoji. Nothing differed.
- Odd calendar text, and limits for a whole plan that are out of range.
- Two tabs, full storage, damaged storage, an older saved plan, being offline, and a change during a whole plan.
- The mouse and keyboard: dragging, a held Enter, repeated Escape, and Ctrl Z in and out of the editor. Excusing someone in windows from 390 to 1440 pixels wide.
- 60 people and 120 meetings. The times were within those that README.md gives.

### Gaps for the owner to decide

Each was seen, and those likeliest to hurt come first. The small office is the one in site/src/helpers.tests.

1. **"Nobody loses out" is only for the chosen focus length, and doesn't count time in meetings.** On the sample, make a whole plan at 2h, and then choose 1h 30m. Five people in Grants have less focus time than with no plan, Niamh Doyle by 3h 8m a week. Ruth Adler also has 45m more of meetings a week, and Kenji Sato 30m. The page warns of neither.
2. **Excuses can leave a meeting that nobody comes to.** Add `meeting Retro | Fri 14:00-15:00 | everyone | fixed` to the small office, and excuse Ann and Bo. Cy is the last attendee, but doesn't work on Fridays. So a fixed meeting is as good as removed, and the plan takes +4h for it. It also leaves the ranking, so its **Invite back** buttons can't be reached, though the ticket says that they stay. Undo and Put back still work.
3. **A stray space inside a role's name leaves someone out of its meetings.** In the sample, write Yasmin Haddad's role as `Product  manager`, with two spaces. It's accepted as a second role, and she's no longer in Portfolio board.
4. **Your own calendars can be replaced without a question.** Save some, reopen the editor, and press **Start from the sample** and **Use these calendars**. Only Undo brings them back, and a reload clears Undo.
5. **The list of what an edit dropped goes after six seconds,** however long it is, and Redo doesn't repeat it. Excuse Cy from Planning, and change Planning's times. A message about a move that went back does stay.
6. **A tab that has missed another's change can give less than it shows beside Excuse.** Demo shows Bo with +2h 30m. If another tab has removed Crit unheard, excusing him gains 1h 30m, with no warning. README.md allows this for moves, but the ticket says that this figure is exact.
7. **Some meetings escape the ranking.** With a second meeting at Check-in's time for the same people, both break no stretch and come last, though Check-in alone breaks two a week. One that's wholly in everyone's lunch isn't listed at all, so nobody can be excused from it.
8. **Saved work can be lost in three rare states.**
   - While the sample stands in for unreadable calendars, excusing someone from its Design crit erases the saved excuses for your own meeting of that name. No message says so, then or on mending.
   - One damaged entry in the saved plan hides the calendars too, though their text is whole. The page says so, and offers no way to get the text.
   - If a tab's save fails and another tab then saves, the first goes on failing even once there's room. It says that it couldn't save, and offers no way to save that work.

Also, a limit of 0 or 121 for a whole plan gets just "This isn't valid.", which doesn't give the range.

## 2027-01-09, at 0f4af54

**No bug found.** This review looked where the one above didn't. The code is the same, so that one's gaps are still open.

### What was tried

All of it was on the built page, in Chromium. Touch, dark mode and high contrast were emulated.

- 63 random sessions of 45 actions, which mixed teams, roles, dragged brushes, focus lengths, weeks and sorted columns with moves, removals, excuses, edits, Undo and Redo. After each action, a separate model checked the ranking, the average week, the brushed time, every cell and letter of the heat map, the bars of the teams and roles, "Everyone's week", the hardest hit day, the figure beside Remove, and who'd lose what at the first five listed times and a sample of the rest. Nothing differed.
- The editor: typing key by key, an input method, Undo from a message while it's open, Back with edits, and pasted text with other line ends, tabs, a byte order mark or control characters.
- Taps, double taps, drags and two fingers, on screens from 320 pixels wide. Dark mode, high contrast, and long or right-to-left names.
- Coming Back to a tab after another has saved, leaving during a whole plan, whole plans in two tabs at once, twelve quick Stops, a hidden tab, storage that's blocked or cleared, and a tab of the last ticket's version left open.
- 60 people and 120 meetings, with different hours on all twenty days, 60 teams and roles, and 60 `protect` lines. A best move took at most about 2 s, and a whole plan of eight moves under 6 s.

### Gaps for the owner to decide

Each was seen, and those likeliest to hurt come first.

1. **The keyboard only reaches Use these calendars by way of "Discard your edits?".** Type a line in the editor. Tab and Shift Tab just change the indent, and Escape offers to discard the edits. Only after **Keep editing** does Tab leave the text, and nothing says so.
2. **A second Enter on Remove removes another meeting.** On the sample, put the focus on Remove and press Enter twice. Grants stand-up goes, and so does Passports stand-up, which nobody chose. The message names just the second, though the plan lists both and Undo works. A double click or a double tap removes only one.
3. **In high contrast (forced colours), the heat map and the day strips have no colour at all.** The map is an empty grid, the days in "Everyone's week" are blank, and the selected meeting's name is dark on dark.
4. **An "alone" figure can be for a plan that nobody could carry out.** In the small office, remove Demo and move Check-in to Thu 15:30–16:00. Check-in shows "+8h alone", though alone it would put Ann and Bo in two meetings at once. The plan's total of +8h is right.
5. **The page can suggest making room where no room would help.** Add `meeting Stand-up | Mon-Fri 16:00-16:15 | everyone` to the small office. Its list is empty, and says "Moving or removing another meeting may open one up." None can, since Cy doesn't work on Fridays, and the page doesn't name Cy.
6. **Make the best move nearly stops while its tab is hidden.** On the sample it took 35 s. With 60 people it takes 1 s, but hadn't finished after three minutes hidden. It finishes at its usual speed once the tab is shown.
7. **A touch screen can't show what's in a day strip or a cell of the map.** Neither a tap nor a long press brings up the tooltip, which is the only place that names a strip's meetings.

Also, "Everyone's week" cuts a name off after about 21 letters, with no mark, so two long names can look the same. And a double click on **Make the best move** makes two moves in the small office.

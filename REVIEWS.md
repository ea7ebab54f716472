# Reviews

## 2027-01-09, at 60e5def

**No bug found.** The gaps below are for the owner to decide.

### What was tried

All of it was on the built page, in Chromium.

- 79 random sessions of 40 actions, compared after each action with a separate model written from README.md: the ranking, the average week, the plan, the figures beside Excuse and the full list of times. They mixed excuses, moves, removals, edits, ground rules, best moves, whole plans, Undo, Redo and reloads, with names such as `__proto__`, `2027` and emoji. Nothing differed.
- Odd calendar text, and limits for a whole plan that are out of range.
- Two tabs, full storage, damaged storage, an older saved plan, being offline, and a change during a whole plan.
- The mouse and keyboard: dragging, a held Enter, repeated Escape, and Ctrl Z in and out of the editor. Excusing someone in windows from 390 to 1440 pixels wide.
- 60 people and 120 meetings. The times were within those that README.md gives.

### Gaps for the owner to decide

Each was seen, and those likeliest to hurt come first. The small office is the one in site/src/helpers.tests.

1. **"Nobody loses out" is only for the chosen focus length, and doesn't count time in meetings.** On the sample, make a whole plan at 2h, and then choose 1h 30m. Five people in Grants have less focus time than with no plan, Niamh Doyle by 3h 8m a week. Ruth Adler also has 45m more of meetings a week, and Kenji Sato 30m. The page warns of neither.
2. **Excuses can leave a meeting that nobody comes to.** Add `meeting Retro | Fri 14:00-15:00 | everyone | fixed` to the small office, and excuse Ann and Bo. Cy is the last attendee, but doesn't work on Fridays. So a fixed meeting is as good as removed, and the plan takes +4h for it. It also leaves the ranking, so its **Invite back** buttons can't be reached, though the ticket says that they stay. Undo and Put back still work.
3. **A stray space inside a role's name leaves someone out of its meetings.** In the sample, write Yasmin Haddad's role as `Product  manager`, with two spaces. It's accepted as a second role, and she's no longer in Portfolio board.
4. **Your own calendars can be replaced without a question.** Save some, reopen the editor, and press **Start from the sample** and **Use these calendars**. Only Undo brings them back, and a reload clears Undo.
5. **The list of what an edit dropped goes after six seconds,** however long it is, and Redo doesn't repeat it. Excuse Cy from Planning, and change Planning's times. A message about a move that went back does stay.
6. **A tab that has missed another's change can give less than it shows beside Excuse.** Demo shows Bo with +2h 30m. If another tab has removed Crit unheard, excusing him gains 1h 30m, with no warning. README.md allows this for moves, but the ticket says that this figure is exact.
7. **Some meetings escape the ranking.** With a second meeting at Check-in's time for the same people, both break no stretch and come last, though Check-in alone breaks two a week. One that's wholly in everyone's lunch isn't listed at all, so nobody can be excused from it.
8. **Saved work can be lost in three rare states.**
   - While the sample stands in for unreadable calendars, excusing someone from its Design crit erases the saved excuses for your own meeting of that name. No message says so, then or on mending.
   - One damaged entry in the saved plan hides the calendars too, though their text is whole. The page says so, and offers no way to get the text.
   - If a tab's save fails and another tab then saves, the first goes on failing even once there's room. It says that it couldn't save, and offers no way to save that work.

Also, a limit of 0 or 121 for a whole plan gets just "This isn't valid.", which doesn't give the range.

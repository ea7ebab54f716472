# Meetings That Break the Day

A calendar dashboard that charges recurring meetings for the long working stretches they destroy, as well as for the time they take. It opens on a made-up government digital team of 18. Each has exactly ten hours of meetings a week, and nobody has a clear afternoon.

It's a page with no server, written in Stet. Stet's pages are experimental, and this one has only been tried in Chromium.

    stet run --watch    # serves it at http://127.0.0.1:8080, with Node 22.15 or later
    stet test           # some of the tests need Chromium
    stet prove
    stet release        # writes the site to site/dist

## Using it

1. **Click a team or a role, or drag across the heat map,** to rerank the meetings. On the map, the arrow keys move the brush, Shift resizes it and Escape clears it.
2. **Select a meeting** to see a day with it and without it, the other times when everyone is free, and the focus time that each would restore. The best of those are lettered on the map.
3. **Move it or remove it,** or press **Make the best move**. Your plan lists the changes and what they restore together. It's kept in the browser, and has Undo (Ctrl or ⌘ Z).
4. **Edit the calendars** to try your own team. They're lines of text, as in [site/src/sample.txt](site/src/sample.txt).

## What the figures mean

The brief leaves these open, so they're this page's choices.

- Calendars repeat every four weeks, Monday to Friday, in quarter hours from 08:00 to 18:00. They can have up to 60 people and 120 meetings.
- **Focus time** is working time in a free stretch of at least two hours, or 1h 30m or 3h if you choose. Other free working time is **scraps**. Lunch ends a stretch.
- A meeting **breaks** a stretch that would be focus time without it, and has none left with it. The ranking goes by stretches broken, and then by time taken plus scraps made.
- Each meeting is charged as if it alone were removed. So two on the same afternoon can hide each other's damage, and the rows don't add up.
- A brush counts the damage within its hours, even from a meeting outside them. What a move or a removal restores is always for all the attendees and the whole week.
- A moved meeting keeps its length and its weeks, and also its days if it has several.
- A meeting outside someone's hours costs them nothing. So a move can add to meeting time, by letting a part-timer come or by ending an overlap.
- A **clear afternoon** has no meeting from 13:00, and at least two hours of work.
- Weekly figures are averages of the four weeks, rounded to the minute. Those in "Everyone's week" are for one week, and are exact.
- **Make the best move** picks from the ranked meetings, and only makes a move that leaves nobody with less focus time.
- Putting a meeting back, or editing the calendars, can spoil an earlier move. The plan keeps that move and warns of it. Editing a meeting's name or times drops its change.

## The rules, and how they're checked

These are proved for every calendar, in site/src/rules. They rest on the few short definitions in times.stet and calendar.stet of when someone works and whom a meeting books, which are only tested.

- **Meetings, scraps and focus time add up exactly to each person's working minutes, with overlaps counted once.** That holds for any part of the four weeks, and a quarter hour is focus time exactly when it lies in a long enough free stretch. The rounded parts of an average week add up to its rounded total. (day.stet, split.stet)
- **A suggested time fits every attendee's hours on every occurrence,** and clashes with none of their other meetings. Every such time is in the full list, which is in order of the figure for what each restores. Working out that figure, and who loses by it, is only tested. (suggest.stet)
- **Removing several meetings is recalculated as a whole.** A plan's gain is the focus time with all its changes made, less the focus time with none. After any removals, just what the other meetings cover is still booked, and nobody has lost focus time. (plan.stet)
- **The ranking is in order of its costs,** and leaves out no meeting that has one. Working out those costs is only tested. (cost.stet)

The splits, the costs and the gains are also compared, on generated calendars, with a plain model that counts every minute (rules/model.tests).

All the rest is only tested: reading the calendars, the heat map, the brush, clear afternoons, choosing the best move, saving, Undo, and all that the page draws. The page tests read its figures back from a small office that was worked out by hand (site/src/helpers.tests).

## The code

In site/src, rules/ has plain functions and their claims, state/ has what the page remembers, and views/ has what it draws.

It uses Stet's look, data tables, code field, dialogs, toasts, tabs, tooltips, shortcuts, undo and icons. It leaves these parts:

- range_slider and gestures, since the brush is a rectangle of days and hours, and the map doesn't pan or zoom.
- combobox, since the teams and roles are few, and each one's button shows its own split.
- panes, since the three panels rearrange themselves for the window.
- uploads, since calendars are typed or pasted, and nothing is sent.

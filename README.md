# Tasks Into Free Hours

This page helps a student fit her assignments between her appointments. It cuts the work into sessions on a calendar, and warns as soon as a deadline no longer has enough hours. It runs in the browser with no server, and keeps its data there.

To start it, you need Stet, and Node 22.15 or later. Run this, and open the address that it prints:

    stet run --watch

A first visit shows an example week. Stet's pages are experimental, and this one has been tried only in Chromium.

## A worked example

This works on any day, so long as midnight doesn't pass while you follow it. It assumes a first visit, and a browser that's set to US English. If you already have a planner, use a private window.

1. Press **Start my own**, and then **Clear it all**. You now have an empty week, with study hours from 9am to 6pm.
2. Open **Study hours**, untick today's weekday, and save. With today off, the figures below don't depend on the time. Tomorrow's heading reads "9h open".
3. Press **Add appointment**. Type the title `Shift`, from 1pm until 6pm, with tomorrow's date, and save. Tomorrow now reads "4h open".
4. Press **Add** beside Assignments. Type the title `Essay` and an estimate of 3 hours, make it due tomorrow at 6pm, and save. Its card shows 3h unplanned, and its deadline shows "Work 3h", "Free 4h" and "1h spare".
5. Press **Fill the rest**. Essay is penciled in tomorrow at 9–11am and 11:15am–12:15pm, and the page says "Everything has a place before its deadline."
6. Suppose that you can't make the first session. Click it, and press **Missed**. The page says "2h of Essay went back to the list." That time stays blocked, so a warning appears:

   > **60 minutes short for Essay, due tomorrow at 6pm.** You have 3h of work and 2h free.

7. Click Shift, make it start at 2pm, and save. The warning goes, and **Fill the rest** now puts the whole essay at 11am–2pm.

## The rules

An assignment's minutes are *done*, *planned* or *unplanned*, and those always add up to its estimate. Minutes that go *back to the list* become unplanned. A session is *yours* if you've placed, begun or marked it, and any other is *penciled*. No two sessions overlap, none is planned past its deadline, and no session or appointment crosses midnight.

### Placing a session

Drag an assignment into a gap, once for each session. Drag a session to move it, pull its bottom edge to stretch it, or drag it back to the list. Forms and the arrow keys do the same. You can place a session if all of these are true:

- It's between now and the deadline, and within one day.
- It's clear of appointments and of your other sessions. Penciled ones that it covers go back to the list.
- It's no longer than the assignment's unplanned minutes, plus its own if you're moving it.
- It's as long as the shortest sitting, unless it takes the last unplanned minutes or you're moving it with its length unchanged.

So a planned session is shorter than the shortest sitting only if it took the last unplanned minutes, it was interrupted, or you raised the shortest sitting afterward.

Study hours and daily limits never refuse a session, or cut a drag short. **Plan a session** suggests a time within your limits if there is one, and otherwise the first gap.

A marked session can't be moved. One that's under way moves whole, so the minutes that have gone by become work to do again, with no notice.

On a touch screen, rest your finger on a thing before you drag it. A finger or pen that lifts within 6 pixels of where it landed changes nothing, however long it rested and wherever it went in between.

### Filling

**Fill the rest** pencils in the unplanned work in deadline order, and plans the earlier pencil afresh. It never moves a session of yours. Each session that it adds is between now and its deadline, in your study hours and clear of appointments. It takes no day past its limit, even to save a deadline, and urgent work has first call on a day's minutes.

It takes the earliest gaps. It prefers sittings of up to two hours with breaks, and gives those up when a deadline needs the minutes. At most one of an assignment's penciled sessions is shorter than its shortest sitting, and only if that leaves nothing unplanned. Those last few minutes go ahead of the full sittings if that's the only place for them.

If starting afresh would lose a fit that you already had, it keeps the penciled times where it can. So an assignment that's all planned stays so, unless more urgent work has minutes to plan, or a mark has put a day over its limit.

### Marking a session

Click a session and press **Done**, **Half done** or **Missed**, or type the minutes that you worked. Those minutes become done, and the rest go back to the list. Marks go by the length that the session had just before its first mark. What becomes of the session depends on when you mark it:

- If you missed it or it has ended, it keeps its times. A missed session blocks that time until you remove it.
- If it's under way, it's cut short at the present minute, and the rest of its time is free again. Work beyond the minutes that have gone by counts as **Done off the calendar**.
- If it hasn't begun, it leaves the calendar, and your work counts as **Done off the calendar**.

**A session can run over.** Once it has ended, you can type more than its length, up to 24 hours, unless a mark cut it short. All of those minutes count toward its own day's load, even if you worked past midnight. It takes no more of the calendar, so they lower free time only through a daily limit.

**Extra minutes** come out of the assignment's unplanned ones, whether the session ran over or you've raised a mark. If there are too few, that assignment's penciled sessions are erased, whole and latest first, until there are enough, and the page says how much went. If erasing them all wouldn't be enough, the mark is refused and nothing is erased. The dialog stays open, and advises raising the estimate. If the assignment has other unmarked sessions of yours, it also advises shortening or removing one.

**A later mark** replaces all of the earlier one. It takes back what that put in **Done off the calendar**, or as much as is still there, and so does **Remove**. Time that was freed stays free, and pencil that was erased comes back only by Undo. Once you've placed the returned minutes again, or begun a session that has them, a higher mark can be refused.

### Changing an assignment or an appointment

A new appointment or an earlier deadline sends the planned sessions in its way back to the list, even yours, and the page says so. A session that's under way is *interrupted*: it ends at the present minute, however short that leaves it and however far off the clash is. Only the rest goes back, and the page asks how it went. A restored backup's clashes are cleared in the same way.

New study hours send back the penciled sessions that are outside them. Raising the shortest sitting sends back all of that assignment's pencil, and so does an estimate that no longer covers it. The estimate has to cover what you've done or placed, and a deadline can't be moved into the past.

The tick on a card **finishes** its assignment. Its marked sessions stay, its unmarked ones that have begun are marked as **Done** would mark them, and the rest are removed. **Deleting** an assignment removes all of its sessions. The minutes that you worked in them leave the day's load, so a shortage warning may go too.

### Daily limits

In **Study hours**, each weekday can have a limit, in whole minutes from 0 to 24h, and **Every day** sets all seven. Blank means none, and a 0 that you type means zero. A limit's fields open with a part that's zero left blank, except that a limit of zero shows 0 in its hours.

Press a day's heading, today or later, to give that date its own limit or no limit, or to put it back to its weekday's. A date with its own setting says so in its heading. A day off keeps its limit, which counts what you place there.

A day's *load* is the whole length of its unmarked sessions, gone by or not, plus the worked minutes in its marked ones. Breaks, appointments and **Done off the calendar** don't count. With a limit, the heading reads "2h of 3h" or "1h over 3h" in place of the open time.

A limit never removes a session of yours. If a day is over after you place, move or stretch a session on it, or save its limit, its penciled sessions go back to the list. They go whole, latest first, until the day is within its limit or none is left. A date's heading saves that date's limit, and **Study hours** saves that of every date with no setting of its own, after it has saved the hours. Apart from filling, no other change sends anything back for a limit, so a day that a mark has put over keeps its pencil.

### Work and free time

A deadline's **Work** is the estimates that are due by then, less what's done or has gone by. Overdue work counts only toward its own deadline.

A session that has gone by counts here as worked until you mark it, and the page asks you to. So if you skip one, its shortage appears only once you mark it. On its card it's still planned.

A deadline's **Free** time is your study hours until then, less appointments, missed sessions and your sessions for later work. Penciled sessions don't reduce it. On a day with a limit, open time counts only up to the limit less the load of your own sessions, and never below zero. The time that you've planned for that deadline's work in your own sessions always counts as free time, even outside your study hours or beyond a limit.

### Warnings

**A shortage warning** ("30 minutes short for…") appears when a deadline has more work than free time, and gives the difference. Overdue work gets one for its unplanned minutes. It says "counting what's due earlier" if that adds to its work.

**A warning about gaps** ("Filling can't place 150 minutes of…") appears for an assignment when filling would leave some of it out, and the shortage doesn't explain that. That is, all that filling would leave out of the work due by its deadline comes to more than that deadline's shortage, if it has one. Overdue work doesn't get this warning, and isn't in that total. The warning gives all of the assignment's minutes that would be left out, so don't add the shortage to them. It goes on "Time is short" if the deadline has a shortage, and "There's time" if it hasn't.

Both warnings read the same before and after filling. If limits lower a deadline's free time, its warnings end with how much, as in "Your daily limits hold back 12h."

A shortage is a *repeat* if an earlier deadline that isn't overdue is short by at least as many minutes. The other shortages come first, then the warnings about gaps, and then the repeats, each group in deadline order. The list takes the focus and scrolls by the keys, and shows a count if it has more than two.

A screen reader's alert names the assignments that have either kind of warning, without the minutes. The label during a drag tells only of shortages.

### Saving and Undo

Every change can be undone, up to 100 steps back. Undo starts over after a reload, or a change in another tab. A form or a session's dialog is refused if another tab has changed what it's about since you opened it. Time passing, or a change to something else, refuses nothing.

The **⋯** menu has help, a backup, and an export for your calendar. A saved planner or a backup is checked as it's read, and isn't loaded if its sessions overlap, are planned past their deadlines or exceed their estimates. A backup that has nearly used up its ids is refused too.

## Known limits

- **Filling doesn't search,** so you may find a fit that it misses. With a two-hour gap and then a one-hour gap, a one-hour quiz takes half of the first, and an essay that needs two hours at a stretch is left out, with a warning. It may also leave a scrap of a day's limit that's too short for a sitting.
- **Times are on the wall clock.** If your study hours cover the hour when the clocks change, a shortage is 60 minutes too small in spring, and 60 too large in autumn. Dates have to be within five years of today.
- **A short session can be hidden by the next one.** One of 5 or 10 minutes may be too thin to read or to click.
- **A session that you move is a new event in the next calendar file,** and nothing cancels the old one. A calendar that imports both files may show both times.
- **"This week is an example" stays** even if you replace the example's assignments by hand. It goes when you start afresh or restore a backup.
- **A very large planner freezes the page as each minute passes.** With a 4h limit, that took 0.2s for 60 assignments over a term, and 1s for 150 over a school year. For 400 over five years it took 24s, and filling took 45s.
- **A browser that's killed** can lose the last minute of changes.
- **If a saved planner can't be read,** the page says so and shows the example. Your next change replaces it, and keeps the old text only under `planner.unread` in the browser's storage. The page doesn't offer that as a download.
- **Clashes aren't checked when the page opens.** Editing the browser's storage by hand, or setting the clock back, could leave a session under an appointment.
- **Older versions of the page kept less.** If one cut a session short, a later mark or **Remove** doesn't take back its **Done off the calendar**, and it can be recorded as having run over. A version from before sessions could run over can't read a planner that has one, so reload any tab that's been open since then.

## What's proved and what's only tested

These commands prove the claims and run the tests:

    stet prove --thorough
    stet test --thorough --scripts

The proofs cover the planner's rules, in site/src/rules, and not the page around them. So what the page shows is only tested, as are its notices, buttons and forms, dragging, the clock, Undo, saving, reloading and files. So is any rule that this section doesn't name. Some tests use random weeks, which run for ten days, with days off, daily limits and hours that reach midnight.

**Minutes and sessions.** It's proved that after any change, done, planned and unplanned minutes add up to the estimate, and none is negative. No two sessions overlap, and none is planned past its deadline.

**Placing.** It's proved that a session is accepted exactly when it's unmarked and the four conditions hold, and that placing or removing one leaves your others alone. Which reason a refusal gives is only tested.

**Filling.** It's proved that filling leaves your sessions alone, and keeps to the deadlines, study hours, appointments and shortest sittings. No day that has pencil is then over its limit. If it leaves out part of an assignment, no gap before the deadline could take a sitting of it, or all that's left, within that day's limit. That's so even without the pencil of less urgent work. It's only tested that it takes the earliest gaps, prefers two-hour sittings, loses nothing by its breaks and keeps a fit that you had. It's also only tested that a 24h limit fills as no limit does, unless a session ran over that day.

**Marking.** It's proved when a mark is refused, and that a refusal changes nothing. It's also proved which minutes become done, go back or are erased, what becomes of the session, and what **Remove** takes back. A session that ran over counts in full toward its day's load. A mark never changes an estimate, a deadline, another assignment's sessions or another session of yours. The advice in a refusal is only tested, as is how many minutes **Done** and **Half done** stand for.

**Marking again.** If the session is still on the calendar and nothing else has changed, it's proved that a later mark is accepted just when it would have been as the first. There are two exceptions: a session that was cut short can't have run over, and erasing a session that would since have begun can leave room for more. Where both are accepted, it leaves the same minutes done. That it leaves the same planned and unplanned ones is proved only if neither mark erases pencil.

**Appointments and study hours.** It's proved that changing these, or restoring a backup, sends back just the sessions that the rules say, and takes no minute that has gone by. No planned minute from then on is during an appointment, and no other change puts one there.

**Assignments.** It's proved that editing, finishing or deleting one leaves the others and their sessions alone. An edit takes no minute that has gone by, and sends back a session of yours only if it's planned past the new deadline. Finishing keeps the marked sessions, marks those that have begun as done, removes the rest, and changes no estimate or deadline. Which pencil an edit sends back is only tested. So is the wider rule that only deleting, moving or removing takes a minute that has gone by out of a session.

**Daily limits.** It's proved that placing a session or saving limits leaves each day that it's about within its limit or with no pencil. Apart from any that the session covers, pencil goes latest first and only until the day fits. It's also proved that a limit's fields, as they open, read back as that limit, and that erasing either can't turn another limit into zero. That **Study hours** saves its hours before its limits is only tested.

**Work and free time.** It's proved that each deadline with unfinished work is listed once, in order, and names just its unfinished assignments. Its work, its free time, what limits hold back and its shortage all match their definitions at the top of rules/outlook.stet, which count free time minute by minute. It's also proved when a deadline counts earlier work.

**Warnings.** It's proved that a warning about gaps appears just when the rules say, with the right minutes, so a shortage never hides work that filling can't place. Putting the warnings in order keeps each one once, and gives the order above. It's only tested that a shortage is never more than what filling leaves out, and that after filling the warnings read the same and agree with the cards.

**Internal errors.** It's proved that filling, marking, and working out the figures and warnings never stop with one (a panic), unless memory or the planner's ids run out. Everywhere else that's only tested, and the proofs say only what happens when there's none.

One thing is checked only by eye, in the picture that a test saves as crossed-session.png: a deadline's line goes behind the blocks that it crosses, and its flag stays in front.

## The code

The code is in site/src, and rules/planner.stet is the place to start.

- rules/ has plain types and functions, with their claims. rules/proofs/ has what only the proofs need, and rules/random/ has each rule's random tests and slow model.
- state/ has the vars, the commands and their notices.
- views/ has the markup, the styles and most of the page tests. readme.tests follows the worked example.
- wording.stet writes times and refusals. A range gives both am and pm where its ends differ, as in 10am–1pm.

The code uses this README's words, and says "hers" for "yours". Two saved fields keep older names: `is_pinned` means that you placed the session, and `credited` is **Done off the calendar**. A spec function or a slow model is kept apart from the code that it checks, as `is_hers` is from `is_penciled`, so that one slip can't change both.

The page uses Stet's look, icons, dialog, menus, toasts, tooltips, shortcuts, uploads, extra/undo and extra/sortable/dragging. It leaves out these parts:

- It doesn't use extra/sortable's lists, because a drop here chooses a time and not an order.
- It doesn't use extra/data_table, because the deadlines are a short list of bars that only makes sense in date order.
- It doesn't use extra/panes or tabs, because the list and the calendar have to stay in view together for a drag, and stack in one column on a phone.

# Tasks Into Free Hours

A planner that cuts a student's assignments into sessions between her appointments, and warns as soon as a deadline no longer has enough hours. It runs in the browser with no server, and keeps its data there.

It's written in Stet, whose pages are experimental. It has been tried only in Chromium.

    stet run --watch    # serves the page, and needs Node 22.15 or later
    stet prove --thorough
    stet test --thorough --scripts

## How to use it

A first visit shows an example week. Press **Missed** there to see a shortage warning, or **Start my own** to clear it.

1. Set your **Study hours**, with any daily limits, and add your appointments and assignments.
2. Drag an assignment into a gap, once for each session. Drag a session to move it, pull its bottom edge to stretch it, or drag it back to the list. Forms and the arrow keys do the same.
3. Press **Fill the rest** to pencil in what's left. Move a penciled session and it becomes yours.
4. Click a session to mark it done, half done or missed. The minutes that you didn't work go back to the list. If it ran over, type all the minutes that you worked.
5. Press the tick on a card to finish its assignment. Its unmarked sessions that have begun are marked as **Done** would mark them, and those that haven't are removed.

On a touch screen, rest your finger on a thing before you drag it. A finger or pen that lifts within 6 pixels of where it landed changes nothing, however long it rested and wherever it went in between.

Every change can be undone. The **⋯** menu has help, a backup, and an export for your calendar.

## A session that ran over

Once a session has ended, **Or the minutes you worked** takes more than its length, up to 24 hours. One that hasn't ended, or that an earlier mark cut short, takes only the length that was planned. **Done** and **Half done** always go by that length.

All of the minutes count as done, and toward the load of the session's day. The block keeps its times, and is shown as done. A later mark, or **Remove**, takes them all back.

## When a mark needs more minutes

A session that ran over, or a mark that you raise, takes its extra minutes from the assignment's unplanned ones. **If it has too few, its pencil gives way.** That assignment's penciled sessions that haven't begun are erased, whole and latest first, until there are enough, and the page says how much went. One Undo takes off the mark and brings them back, but a later mark doesn't bring them back.

If erasing all of them wouldn't be enough, the mark is refused and nothing is erased. The dialog stays open, and advises raising the estimate. If the assignment has other unmarked sessions that you've placed or begun, it also advises shortening or removing one.

## Daily limits

In **Study hours**, each weekday can have a limit, in whole minutes from 0 to 24h. Blank means none, a 0 that you type means zero, and **Every day** sets all seven. A limit's fields open with a part that's zero left blank, except that a limit of zero shows 0 in its hours. Press a day's heading, today or later, to give that date its own limit or no limit, or to put it back to its weekday's. A date with its own setting says so in its heading.

**A day's load** is the whole length of its unmarked sessions, gone by or not, plus the worked minutes in its marked ones. Breaks, appointments and **Done off the calendar** don't count. With a limit, the heading reads "2h of 3h" or "1h over 3h" in place of the open time.

**Filling** adds nothing that would take a day past its limit, even to save a deadline. Urgent work has first call on a day's minutes.

**You may go over by hand.** A limit never refuses a session, or removes one that you've placed, begun or marked. If you place, move or stretch a session and its day is then over, or save limits that leave a day over, that day's penciled sessions that haven't begun go back to the list. They go whole, latest first, until the day is within its limit or none is left. A mark sends nothing back for a limit.

**Free time** on a day with a limit counts the open study minutes before the deadline only up to the limit, less the load of the sessions that you've placed, begun or marked that day, and never below zero. Your sessions for that deadline's work still count, even beyond the limit. Where this lowers a deadline's free time, its warnings end with how much: "Your daily limits hold back 12h."

## When each warning appears

**A shortage warning** ("30 minutes short for…") appears when a deadline has more work than free time. Overdue work gets one too, for its unplanned minutes.

**A warning about gaps** ("Filling can't place 150 minutes of…") appears for an assignment when filling would leave some of it out, and all that filling would leave out of the work due by its deadline comes to more than that deadline's shortage. No shortage counts as zero. Overdue work doesn't get this warning, and isn't in that total.

It gives all of the assignment's minutes that would be left out, as its card shows them afterward, so don't add the shortage to them. It goes on "Time is short" if the deadline has a shortage, and "There's time" if it hasn't. Both warnings read the same before and after filling.

**Their order** puts what's new first. A shortage is a *repeat* if an earlier deadline that isn't overdue is short by at least as many minutes. The other shortages come first, then the warnings about gaps, then the repeats, each group in deadline order. With more than two warnings, their number is shown above the list, which takes the focus and scrolls by the keys. A shortage says "counting what's due earlier" if that adds minutes to its work.

**A screen reader's alert** names the assignments that have either kind of warning, without the minutes. The label during a drag tells only of shortages.

## The rules that it keeps

In these rules, a session is *yours* if you've placed, begun or marked it, and any other is *penciled*.

The proofs cover the planner's rules, in site/src/rules, and not the page around them. So for every rule below, these are only tested: what the page shows, its notices, buttons and forms, dragging, the clock, Undo, saving, reloading and files. Some tests use random weeks, which run for ten days, with days off, daily limits and hours that reach midnight.

**An assignment's done, planned and unplanned minutes add up to its estimate.** It's proved that they do after any change, and that none is negative. It's also proved that:

- Marking a session returns exactly the minutes that you didn't work, or takes exactly the extra ones, unless it has to erase pencil. Either way, just the minutes that you record become done.
- Neither marking nor finishing changes an estimate or a deadline.
- No two sessions overlap, and none is planned past its deadline.

A saved planner or a backup is checked as it's read, and isn't loaded if it breaks these rules.

**A wrong mark can be put right,** if the session is still on the calendar and nothing else has changed. It's proved that the new mark then acts as if it were the first: it's accepted in the same cases and leaves the same minutes done, and the same planned and unplanned ones if neither mark erases pencil. There are two exceptions. A session that a mark cut short can't then have run over, and erasing a session that would since have begun can leave room for more. Once you've placed the returned minutes again, or begun a session that has them, a higher mark can be refused.

**Pencil never stands in a mark's way.** It's proved that the estimate refuses a mark only if it has no room beside what you've placed, begun or done, and that a refused mark changes nothing. A mark erases nothing if enough minutes are unplanned. Otherwise it erases that assignment's penciled sessions, whole, latest first and only until there are enough. It never changes an estimate, another assignment's sessions, or another session of yours. The advice that a refusal gives is only tested.

It's also proved that a mark never lengthens a session that has begun, or takes more from **Done off the calendar** than the earlier mark put there. Removing the session takes back just that, or as much as is still there. How many minutes **Done** and **Half done** stand for is only tested.

**A session that ran over counts in full.** It's proved that you can record more than its length exactly when it has ended, no mark has cut it short, you record 24 hours at most, and the assignment has enough unplanned or penciled minutes for the extra. The session then keeps its times, all of the minutes are done and in that day's load, and **Done off the calendar** is unchanged. It's also proved that a later mark, or removing the session, takes them all back.

**Filling never moves a session that you placed, or puts work after its deadline.** It's proved that:

- It leaves your sessions alone. Each one that it adds is between now and its deadline, in your study hours and clear of appointments.
- Afterward, no day with a penciled session is over its limit.
- At most one of an assignment's penciled sessions is shorter than its shortest sitting, and only if that leaves nothing unplanned.
- It goes in deadline order, and misses no useful gap. If it leaves out part of an assignment, then no gap before the deadline could take a sitting of it, or all that's left, within that day's limit. That's so even without the penciled sessions of less urgent work. Rearranging the other sessions might still make room.

It's only tested that:

- It takes the earliest gaps, prefers two-hour sittings, and loses nothing by its breaks.
- An assignment that's all planned stays so, unless more urgent work has minutes to plan, or a mark has put a day over its limit.
- A 24h limit fills just as no limit does, unless a session ran over that day.

**A shortage warning names the deadline and the exact minutes missing.** It's proved that each deadline with unfinished work is listed once, in order, and names just its unfinished assignments. Its figures are proved too:

- Its work is the estimates due by then, less what's done or gone by. Overdue work counts only toward its own deadline.
- Its free time matches a minute-by-minute count, less what your daily limits hold back. With no limits, nothing is held back.
- Its shortage is the work less the free time.

The figures take an unmarked session that has gone by as worked, and ignore the clocks changing, as "Decisions and limits" explains. The top of rules/outlook.stet defines just what counts.

**A shortage never hides work that filling can't place.** It's proved that if filling would leave out part of an assignment that isn't overdue, you get one of two warnings. Either its deadline's shortage covers all that's left out of the work due by then, or a warning about gaps names the assignment and its minutes. It's also proved that there's no warning about gaps where the shortage covers it all, or for overdue work. It's only tested that a shortage is never more than what's left out, and that after filling the warnings read the same and agree with the cards.

**No warning is dropped, or buried under a repeat.** It's proved that putting the warnings in order keeps each one just once, and gives the order above. It's also proved that a deadline is said to count earlier work exactly when some of that is still to do.

**You can place a session exactly when the rules allow it.** It's proved that one is accepted if, and only if, it's:

- between now and the deadline, and within one day
- clear of appointments and your other sessions
- no longer than the assignment's unplanned minutes, plus its own if it's being moved
- as long as the shortest sitting, unless it takes the last unplanned minutes or is moved with its length unchanged

A marked session can't be moved. Study hours and limits play no part. Which reason a refusal gives is only tested.

**A limit sends back only penciled sessions, and no more than it must.** It's proved that after you place a session or save limits, each day that the change is about is within its limit or has nothing left in pencil. It's also proved that penciled sessions go back latest first, and only until the day fits, apart from any that a new session covers. That **Study hours** saves its hours before its limits is only tested.

**Erasing a limit doesn't set one of zero.** It's proved that a limit's two fields, as they're first filled in, read back as that limit, and that erasing either can't turn another limit into zero.

**Planned sessions stay clear of appointments.** It's proved that after you change your appointments or study hours, or restore a backup, no planned minute from now on is during an appointment, and that no other change puts one there. This isn't checked when the page opens, so editing the browser's storage by hand could break it, as could setting the clock back.

**A change spares your other sessions.** It's proved that:

- Editing, finishing or deleting an assignment leaves the other assignments and their sessions alone.
- Placing, marking or removing a session leaves your others alone.
- Editing an assignment sends back a session of yours only if it's planned past the new deadline.
- Finishing an assignment keeps its marked sessions. It marks the unmarked ones that have begun as done, and removes the rest.
- New appointments or study hours send back a session of yours only if it's unmarked, and an appointment is in the way of what's left of it.

**An interruption keeps the time that has gone by.** This is proved for changing appointments or study hours, and for editing an assignment. None of those takes a minute that has gone by out of a session. If one sends back a session that's under way, the session ends at the present minute, unmarked.

**Finishing an assignment keeps that time too.** It's proved that every minute that has gone by stays in its session, and counts as worked unless you've marked it otherwise. It's only tested that no other change takes such a minute, apart from deleting an assignment and moving or removing a session.

**Filling, marking, the deadlines' figures and the warnings never stop with an internal error (a panic).** That's proved for working them out, unless memory or the planner's ids run out. A backup that has nearly used up its ids is refused. Everywhere else, it's only tested that there's no such error, and the proofs say only what happens when there's none.

## Decisions and limits

- **Free time** is your study hours, less appointments and any sessions that you've placed for later work. Daily limits may lower it, as above. Penciled sessions that haven't begun don't reduce it, since filling plans them afresh. A session of yours outside your study hours adds to it.
- **A deadline's work** includes all that's due before it. Overdue work gets its own warning, and isn't counted again.
- **A session that has gone by** counts toward the deadlines as worked until you mark it, and the page asks you to. So if you skip one, its shortage appears only once you mark it. On its card it's still planned.
- **A session that you mark before it starts** leaves the calendar if you did any of it. If it's missed, it keeps that time blocked until you remove it.
- **A session that you mark while it's under way** ends there if you did any of it, and the rest of its time is free again. Work beyond the minutes that have gone by counts as **Done off the calendar**.
- **A later mark** replaces all of the earlier one, and takes back what that put in **Done off the calendar**, or as much as is still there. It goes by the length that the session had just before its first mark, and time that was freed stays free. Removing the session takes that credit back in the same way. Neither does so for a session that an older version of the page cut short, since it kept no record. For the same reason, such a session can be recorded as having run over.
- **A session that ran over** takes no more of the calendar, so its extra minutes lower free time only through a daily limit. They all count on its own day, even if you worked past midnight. A version of the page from before this feature can't read a planner that has one, so reload any tab that's been open since then.
- **A deadline's line** goes behind the blocks that it crosses, and its flag stays in front. That's checked only by eye, in the picture that a test saves as crossed-session.png.
- **A planned session is shorter than the shortest sitting** only if it took the last unplanned minutes, was interrupted, or you raised the limit afterward. No session or appointment crosses midnight.
- **Filling** prefers sittings of up to two hours with breaks, and gives those up when a deadline needs the minutes. It takes the earliest gaps and doesn't search, so you may find a fit that it misses. With a two-hour gap and then a one-hour gap, a one-hour quiz takes half of the first, and an essay that needs two hours at a stretch is left out, with a warning. If starting afresh would lose a fit that you already had, it keeps the penciled times where it can. In the same way, it may leave a scrap of a day's limit that's too short for a sitting. An assignment's last few minutes go ahead of its full sittings if that's the only place for them. If short gaps would leave out more than a shortage says, the warning about gaps says how much.
- **A new appointment or an earlier deadline** sends the planned sessions in its way back to the list, even yours, and says so. One that's under way ends at the present minute, however short that leaves it and however far off the clash is, and only the rest goes back. The page then asks how it went. A restored backup's clashes are cleared in the same way. A deadline can't be moved into the past.
- **Moving a session that's under way** takes the whole of it, with the part that has gone by, whether you drag it or use **Reschedule**. Those minutes then count as work to do again, and there's no notice.
- **Deleting an assignment** removes all of its sessions, so the minutes that you worked in them leave the day's load, and a shortage warning may go with them. Finishing it keeps them.
- **Saving limits** sends sessions back only on the days that it's about: one date from its heading, and from Study hours every date that has no setting of its own. So a day that a mark has put over keeps its penciled sessions through a new appointment, another date's limit or a restored backup. A day off keeps its limit, which counts what you place there.
- **Plan a session** suggests a time within your limits if there is one, and otherwise the first gap. A drag isn't cut to fit a limit.
- **Times are on the wall clock.** If your study hours cover the hour when the clocks change, that night's free time is off by an hour, so a shortage is 60 minutes too small in spring, and 60 too large in autumn. Dates have to be within five years of today. A range gives both am and pm where its ends differ, as in 10am–1pm.
- **A short session can be hidden by the next one.** One of 5 or 10 minutes may be too thin to read or to click, and it counts as worked until you mark it.
- **A session that you move is a new event in the next calendar file,** and nothing cancels the old one. A calendar that imports both files may show both times.
- **"This week is an example"** stays even if you replace the example's assignments by hand. It goes when you start afresh or restore a backup.
- **A very large planner freezes the page as each minute passes.** With a 4h limit, that was 0.2s for 60 assignments over a term, and 1s for 150 over a school year. For 400 over five years it was 24s, and filling took 45s.
- **Undo** goes back 100 steps, and starts over after a reload or a change in another tab.
- **A form isn't saved** if another tab has changed what it's about since you opened it. A session's dialog refuses its marks and **Remove** in the same way. Time passing, or a change to something else, refuses nothing.
- **A browser that's killed** can lose the last minute of changes.
- **If a saved planner can't be read,** the page says so and shows the example. Your next change replaces it, and keeps the old text only under `planner.unread` in the browser's storage. The page doesn't offer that as a download.

## The code

In site/src, rules/ has plain types and functions with their claims, state/ has the vars and commands, and views/ has the markup, styles and page tests. Start at rules/planner.stet.

The page uses Stet's look, icons, dialog, menus, toasts, tooltips, shortcuts, uploads, extra/undo and extra/sortable/dragging. It leaves out these parts:

- extra/sortable's lists, because a drop here chooses a time and not an order.
- extra/data_table, because the deadlines are a short list of bars that only makes sense in date order.
- extra/panes and tabs, because the list and the calendar have to stay in view together for a drag, and stack in one column on a phone.

# Reviews

## January 8, 2027, of commit 96bd774

I found two bugs, both small. Below, it's Monday, March 1, 2027, at 9am, and study hours are 9am to 6pm.

### What I tried

I read the rules, state and views, and used the built page in Chromium.

- About 1,100 random steps of dragging, stretching, marking, filling, passing time, Undo and reloading. After each, the cards, Work, Free and shortages matched a separate minute-by-minute count.
- Two tabs, restoring a backup and undoing that, a backup and a saved planner that were cut short, full storage, and the calendar file's text.
- Double clicks, shortcuts in a form, a drag by emulated touch, odd titles, numbers and dates, and the example on each weekday.
- Large planners, whose times are under "For the owner to decide".

I didn't try another browser, a real phone, a screen reader, or importing the calendar file.

### Bugs

**1. Finishing an assignment forgets the time already spent on it today, and a true shortage warning goes away.**

- *Input.* Every day's limit is 3h. Essay is 2h, due Friday, and its one session was from 6 to 8am today, unmarked. Quiz is 3h, due today at 6pm. Today reads "2h of 3h", and Quiz is 120 minutes short. Press the tick on Essay's card ("Mark it all as done"), and then **Fill the rest**.
- *Right answer.* Today still has those 2h, Quiz is still 120 minutes short, and filling adds 1h. That's what happens if she finishes Essay by pressing **Done** on the session. A session that has gone by counts as worked, and README.md said that no change to an assignment takes a minute that has gone by out of a session.
- *What it did.* The session vanished, with only "Essay is finished." Today read "0m of 3h", and the warning went. Filling put 3h of Quiz on today and said "Everything has a place before its deadline", so she works 5h on a day that reads "3h of 3h".
- README.md also says that finishing removes unmarked sessions, so its two rules disagreed. It now says which part is proved.

**2. A session's dialog that was left open overwrites a mark made in another tab.**

- *Input.* Essay is 5h, and its session from 6 to 8am today is marked Done. Open that session in two tabs. In the second, record 150. In the first, whose field still shows 120, press **Record**.
- *Right answer.* It's refused, and 2h 30m stays done. README.md says "A form isn't saved if another tab has changed what it's about since you opened it."
- *What it did.* It saved 120, and said "30m of Essay went back to the list." Both tabs had 2h done, and the second tab's Undo was disabled. A number typed before the other tab's mark is saved in the same way.

### For the owner to decide

I saw each of these. None breaks a stated rule, but each could hurt her.

1. **After filling, she usually can't raise a mark.** Essay is 5h, with a session from 6 to 8am. Fill, and record 150: it's refused, with advice to raise an estimate that may be right. Or press Missed by mistake, fill, and press Done: "All of this assignment is already done or planned." In both, only penciled sessions are in the way. Should they give way?
2. **Moving a session that's under way takes its past with it.** With a session from 7 to 10am, a drag of 8 pixels sideways, below the line for the present, made it 9am to noon. Work went from 3h to 5h, with no notice. Reschedule does the same. Should the part that has gone by stay?
3. **Deleting an assignment takes its worked minutes out of today's load.** In bug 1, mark the session Done and delete Essay. Today reads "0m of 3h", and Quiz's warning goes.
4. **Erasing the 3 of a 3h limit leaves a limit of zero, and not no limit,** since the form has put a 0 in the minutes. Doing that in **Every day** sent all the penciled work back, with a notice, and left no free time.
5. **An interruption ends a session now, however far off the clash is.** At 9:10, an appointment for 11:50 cut a session from 9 to noon down to ten minutes.
6. **A very large planner freezes the page every minute.** With a 4h limit, 60 assignments over a term took 0.2s as each minute passed, and 150 over a school year took 1s. With 400 over five years it took 24s, and filling took 45s.

You settled these earlier, and they're as README.md says:

- A skipped session counts as worked until it's marked. A 5h essay that was penciled in and never touched read "0m spare" the day after its deadline, with no warning.
- Filling doesn't search. It left out a 2h essay that would have fitted, and warned of that.
- The night that the clocks go forward counts an hour too many. From 10pm to 6am, 8h of work had no warning.
- A saved planner that can't be read is replaced at her next change, with no way to download it.
- A browser that's killed can lose a minute of changes. I didn't try this one.

## January 8, 2027, a second review, of commit e4591b1

I found one more bug, on touch screens. The code hasn't changed since the review above, so I looked where that one didn't, and didn't repeat its findings. The date and study hours are as above.

### What I tried

I used the built page in Chromium, and ran a test of the rules that I didn't commit.

- Emulated touch: quick, slow and double taps, and scrolling from a session. Windows down to 320 pixels wide, forced colors, and whether the controls have names.
- The arrow keys across days and weeks, a held Enter, and double clicks whose second half lands on a dialog's **Remove** or **Delete**.
- Saved planners and backups made by five earlier builds. All loaded with the same figures.
- Midnight passing with a form open, both clock changes, a change of time zone with the page open, and ten locales.
- A tab that was frozen or brought back by Back while another made a change, blocked storage, and a killed browser. A mark made 2s before the kill was lost and one made 7s before was kept, which is within what README.md says.
- 1,500 random weeks of 40 steps, with odd minutes and limits. Filling twice changed nothing, the warnings were the same before and after it, and no shortage was more than what it left out. Each backup read back the same, and **Plan a session** suggested a time that was allowed whenever an empty gap would do.
- Making the example at every minute of a week, and dragging in large planners. A move of the pointer took 0.06s with 60 assignments, and 0.16s with 150.

I didn't try another browser, a real phone, a screen reader, or importing the calendar file.

### Bugs

**1. A slow tap on a session moves it, though the finger never moved, and can erase the time that she has worked.**

- *Input.* Use a touch screen, which I emulated at 390 by 800. It's 9:30am, and every day's limit is 3h. Essay is 5h, due Friday at 6pm, and its one session is from 8 to 10am today. Touch that session below the line for the present, and lift the finger 0.4s later without moving it. In the dialog that opens, press **Done**.
- *Right answer.* The session is still from 8 to 10am when its dialog opens, and Work is still 3h 30m. **Done** then leaves it on the calendar until 9:30, and today reads "1h 30m of 3h". That's what a tap of 0.1s does. The help says that a click opens a session and a drag moves it, and she dragged nothing.
- *What it did.* The dialog opened, but the session had moved to 9:30–11:30am, with no notice, and Work was 5h. **Done** then said "Done ahead of time, so that slot is free again." The session left the calendar, and today read "0m of 3h".
- The same tap changes sessions that haven't begun. A penciled one from 10:20 to 11:20am tomorrow became 10:15–11:15am, and a tap on its bottom edge made it 10:20–11:15am. Each was then "placed by you", as was one whose times didn't change, so filling would no longer move it for more urgent work.
- A tap of 0.2s moved nothing, and each from 0.3s to 1.2s moved the session. A mouse held still for a second moved nothing. Undo takes the move back, if she notices it.
- The second question in the review above is about a real drag. This needs mending whichever way you answer that.

### For the owner to decide

I saw each of these. None breaks a stated rule.

1. **A session that she moves is a new event in the next calendar file.** I exported, moved a session by a day, and exported again. Its UID had changed, and nothing canceled the old one. A calendar that imports both files should therefore show both times. Should a session keep its UID, or the page tell her to clear the old events?
2. **A short session can be hidden by the next one.** With study hours of 7am to 11pm, in a window of 1366 by 768, I had sessions of 5, 10 and 120 minutes in a row. One pixel of the first could be clicked, and under four of the second, and neither title could be read. If she misses one that way, it counts as worked until she marks it.
3. **"This week is an example" stays after she has replaced its work by hand.** I deleted its four assignments, added one and reloaded. The note was still there, and its only button, **Start my own**, offers to clear everything.

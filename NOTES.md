# Notes

## Open questions
The first three can leave a shift with nobody on it, so the owner should answer them before a release.

- **What if a helper drops out after a covered shift has started?** Nothing can change it, even if their leg is hours away or they've been disabled. It still shows as covered, the leg stays on their timesheet, and the owner can't post those hours again. The alternative is to let a manager reopen the legs that haven't begun.
- **What if a shift is reopened after its owner has taken other cover at that time?** It reopens, since its relay may have fallen through, and the owner has both until it's covered again. Someone may likewise post a shift that overlaps cover that they've taken. Nobody is warned, and the other shift still shows as covered. The alternatives are to warn the managers, or to reopen that one too.
- **Should managers be emailed when a relay becomes complete without a new offer?** They aren't. It happens when a helper is freed, as when their own shift is covered, and the relay lapses unless a manager looks at the board. The alternative is to email then too, or to remind them before it starts.
- **May a manager approve a relay for their own shift, or one that they work in?** They may, so that a workplace with one manager isn't stuck, though it lets them add to their own timesheet. The shift says who approved it. The alternative is to require a second manager where there is one.
- **Is someone busy during a shift that they've posted?** Yes, while it's open, since it's still theirs. Once it's covered or taken off the board, those hours are free to offer.
- **Can a relay be approved after the shift has started?** No, since its first helper may never have come. Post the hours that are left as a new shift.
- **Is its owner free once those hours are covered?** Not yet. The shift that started without cover is still theirs, so it keeps them busy until it ends, and My hours counts all of it. The alternative is to end the first shift where the second begins.
- **What about the night that the clocks go back?** A shift from 08:00 to 08:00 lasts 25 hours then, so it has to be posted as two. None can start or end the second time through the repeated hour. The alternatives are to allow 25 hours, and to ask which time is meant.
- **What about ordinary shifts?** The app has no rota. It knows only the shifts that are posted, so it can't tell that an offer clashes with one that never was, or that was taken off the board.

## Rules that always hold

### Who may see and do what
- A visitor, and a newcomer whom no manager has let in, see nothing of the board.
- A worker sees every posted shift, with its offers and its relay. They post their own shifts and take them back, and make and withdraw their own offers.
- A manager can also turn down an offer, approve a relay, reopen a covered shift, take any shift off the board, let people in and set the workplace's time zone.
- An admin can also make managers.
- Only its owner and the managers see why someone can't make a shift.
- A worker's timesheet has their own hours, and a manager's has everyone's.
- Only managers see email addresses.

### Shifts and offers
- Nobody posts a shift or offers hours in someone else's name.
- A shift's owner, hours, job, note and time zone never change once it's posted.
- A shift that's been taken off the board never comes back.
- Offering adds just the minutes that were named, and withdrawing removes just those. One person's offers on a shift never touch.
- An offer lies within its shift, and is never from the shift's owner.
- Nothing about a shift changes once it has started.

### Relays
- The proposed relay has the fewest handovers that the offers allow, leaving out the hours when a helper is on another shift.
- A shift stays with its owner until a manager approves a relay.
- An approved relay covers every minute of the shift exactly once.
- Nobody is given a minute that they didn't offer, or have withdrawn.
- Nobody covers two shifts at the same time, or is given cover during an open shift of their own.
- A manager only ever approves the relay that they were shown, and the approval names them.

## Other rules
- Hours are typed and shown in the workplace's time zone, by the server's rules for it. Nobody can post until it's set, and it can't change while a shift is on the board.
- A job or a name is refused if it has a line break of any kind, or a control character such as a tab. One that was saved earlier is kept, and emails show a space there. Direction marks and joiners are allowed, since some languages need them.
- A shift lasts up to 24 hours, and starts within a year. If its end isn't later on the clock than its start, it ends on the next day.
- A time that the clocks skip is refused. One that they repeat means the first when it's typed, and is shown and emailed with "(old time)" or "(new time)".
- Nobody posts two shifts that overlap, unless the first was taken off the board or started without cover.
- One person may have up to 1,000 shifts that are still to come or started in the last 30 days, including those that were taken off.
- A shift can't be edited. Take it off the board and post it again. A covered one has to be reopened first.
- The page offers hours by the quarter, and from a shift's exact start or to its exact end.
- One person's offers are joined if they touch, and then count as a new offer. Each may have up to six separate ones on a shift.
- When two offers reach equally far, the older one is chosen.
- A helper may be in the proposals for two shifts at the same time. Approving one takes those hours out of the other.
- Hours that are withdrawn and then offered again count as offered.
- A helper can't withdraw hours that have been approved. A manager reopens the shift, and its offers still stand.
- Turning down an offer removes all of that helper's offers on the shift. They may offer again.
- Disabling someone removes their offers from the shifts that haven't started, and reopens those that needed them. The shifts that they posted stay.
- Managers are emailed when an offer completes a relay. The owner and everyone who offered are emailed when a shift is approved, reopened or taken off, and a helper when they're turned down. New shifts are emailed to those who ask for them.
- After 20 emails that one shift is ready, or about one coworker's new shifts, a reader gets at most one more an hour, and the rest are dropped. A restart resets the count. Emails about decisions have no limit.
- An email says how the shift stands when it's sent. Nobody is emailed about their own doing.
- The timesheet counts a leg in the month that it starts in.
- People with the same name are numbered in the order that they joined, as in "Bo" and "Bo #2". People lists the email address of each.

# Notes

## Open questions
None.

## Rules that always hold

### Who may see and do what
- A visitor, and a newcomer whom no manager has let in, see nothing of the board.
- A worker sees every posted shift, with its offers and its relay. They post their own shifts and take them back, and make and withdraw their own offers. Nobody posts or offers in someone else's name.
- A manager can also turn down an offer, approve a relay or just its covered hours, move a handover, reopen a covered shift, one leg or the rest, take any shift off the board, let people in and set the workplace's time zone.
- An admin can also make managers.
- Only its owner and the managers see why someone can't make a shift, and only managers see email addresses.
- A worker's timesheet has their own hours, and a manager's has everyone's.

### Shifts and offers
- A shift's owner, job, note and time zone never change, and one that's been taken off the board never comes back.
- A cut and a split are the only changes to a shift's hours, or to a shift that has started. They lose no minute and double none, so the parts together are exactly the old shift.
- Who was down to work a minute that has begun never changes.
- An offer lies within its shift, and is never from the shift's owner. One person's offers on a shift never touch.
- Offering adds just the minutes that were named, and withdrawing removes just those. Turning down removes all of that helper's offers on the shift.

### Relays
- The proposed relay has the fewest handovers that the offers allow, leaving out the hours when a helper is on another shift.
- A shift stays with its owner until a manager approves a relay, and nothing is approved after its start. The approval names that manager.
- An approved relay covers every minute of its shift or part exactly once, and gives nobody a minute that they didn't offer or have withdrawn.
- Nobody covers two shifts at the same time, or is given cover during an open shift of their own.
- Reopening a leg changes who works no other minute. Moving a handover changes who works only the minutes between its old time and its new one, and keeps the offers, the people and their order.
- A decision from an out-of-date page is refused, and changes nothing. Approving, reopening and moving a handover need the hours and the relay that the page showed. Taking a shift off and turning down an offer need just its hours.

### What people are told
- No email or page tells someone that they're free of hours that they're down to work.
- Only the reader is ever shown as plain "You".

## Other rules

### Times and names
- Hours are typed and shown in the workplace's time zone, by the server's rules for it. Nobody can post until it's set.
- A time that the clocks skip is refused. One that they repeat is shown and emailed with "(old time)" or "(new time)".
- A job or a name is refused if it has a line break of any kind, or a control character such as a tab. If a saved one has any, emails show a space there. Direction marks and joiners are allowed, since some languages need them.
- People with the same name are numbered in the order that they joined, as in "Bo" and "Bo #2", and People lists the email address of each. Someone whose name reads as "You", in any capitals, always has a number, as in "You #1".

### Posting and offering
- There's no rota. The app knows only the shifts that are posted.
- A shift lasts up to 24 hours, even on the night that the clocks go back, and starts within a year. If its end isn't later on the clock than its start, it ends on the next day.
- Nobody posts two shifts that overlap, unless the first was taken off the board or started without cover.
- The limit of 1,000 shifts for one person counts those that are still to come or started in the last 30 days, including any that were taken off. Each part counts, but a cut or a split is never refused for that.
- A shift can't be edited. Its owner takes it off the board and posts it again.
- The page offers hours by the quarter, and from a shift's exact start or to its exact end.
- One person's offers are joined if they touch, and then count as a new offer. Each may have up to six separate ones on a shift.
- A helper can't withdraw hours that have been approved, until a manager reopens the shift.
- A helper who is turned down may offer again. The turn-down's dialog names the shift's hours.

### Proposing and approving
- When two offers reach equally far, the older one is chosen.
- Only a proposal says that it has the fewest handovers. An approved relay just gives the number.
- A helper may be in the proposals for two shifts at the same time. Approving one takes those hours out of the other.
- An open shift keeps its owner busy until it ends, even if it started without cover.
- Hours that are withdrawn and then offered again don't stop an approval.
- A manager may approve a relay that they own or work in.
- A manager confirms who works when before approving the covered hours or moving a handover, and confirms any reopening.
- The timesheet counts a leg in the month that it starts in.

### Moving a handover
- For each handover, a manager's page lists the quarter hours that it can be moved to, or says that there are none. Any other minute can be typed.
- A clash in minutes that a helper already had doesn't stop a move.
- Proposals take no account of a move, so reopening the whole shift forgets it. Reopening a leg or the rest uses the legs as they were moved.

### Parts
- Each part is an ordinary shift with the same owner, job, note and reason, and the offers that fall within it, trimmed, in the same order. The earliest keeps the old link, and parts never rejoin.
- Approving the covered hours makes a covered part of each unbroken run of legs, and an open part of each gap.
- Reopening a leg makes it an open part, whose page then opens. The legs before it stay one covered part, and so do those after it. Reopening a shift's only leg makes no new part.
- For a cut, the page offers the handovers and the quarter hours that are to come.
- Withdrawing an offer from a page that showed it before a split is refused, unless the split left it whole in the earliest part. The refusal says that the shift was split, and names the helper's approved hours in the parts that haven't ended.
- Pages, dialogs and refusals say "part" in place of "shift" when they mean only that.
- On the board, a part says which hours it was first posted as part of. Its page lists all the parts, including any that have ended or been taken off.

### Leavers
- A leaver's offers stay on a shift that's under way, but no new part gets one, unless they have a leg there.
- Such a shift is cut at the start of their first leg that hasn't begun. A leg that has begun is left to the manager.
- The shifts that they posted stay on the board.

### Being due in two places
- A shift may be posted or reopened over cover that its owner has taken, and that cover stays approved. The warnings are on the board and on both shifts' pages, and show each shared stretch whole until it has ended.

### Who is emailed
- New shifts are emailed to those who ask for them, but parts aren't.
- Managers are emailed whenever a shift goes from needing cover to ready, or is ready as soon as it's reopened, cut or split.
- The owner and everyone who offered get one email when a shift or its covered hours are approved, and when it's reopened, cut or taken off. For a reopened leg, that's the owner and everyone who offered any of its minutes.
- A turn-down is emailed to just that helper, and a moved handover to just its two.
- When someone becomes due in two places, they and the managers are emailed. A split doesn't email a clash that was already there.
- Nobody is emailed about their own doing, except a manager who makes a shift ready from anywhere but that shift's page, as by acting on another or disabling someone.

### What an email says
- An email says how the shift stands when it's sent. If the shift has been cut or split by then, one about a decision or a clash speaks for all the hours that it had.
- One about a decision gives its reader's hours in every part that hasn't ended. The owner's are those of the parts that are open or off the board. A helper's are their approved legs, and their offers on open parts that haven't started, which are *on hold*.
- It says that the shift is covered, or that a helper isn't needed for it, only if that's true of all those parts.
- One about a cut or a reopened leg says what was reopened. Any email about just some of a shift calls it "Part of" or "The rest of" that shift.

### Sending emails
- After 20 emails that one shift is ready, about one coworker's new shifts, or about the clashes that those cause, a reader gets at most one more an hour, and the rest are dropped. Each of the three is counted apart, and a restart resets the counts. These are also given up if the mail relay says that the address or the message is bad.
- Emails about a decision, or about a clash that a reopening causes, have no limit. Whatever the relay's refusal, they're tried again at least every quarter hour, for about three days or until their hours have ended.

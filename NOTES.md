# Notes

## Open questions
None.

## Rules that always hold

### Who may see and do what
- A visitor, and a newcomer whom no manager has let in, see nothing of the board.
- A worker sees every posted shift, with its offers and its relay. They post their own shifts and take them back, and make and withdraw their own offers.
- A manager can also turn down an offer, approve a relay or just its covered hours, move a handover, reopen a covered shift, one leg or the rest, take any shift off the board, let people in and set the workplace's time zone.
- An admin can also make managers.
- Only its owner and the managers see why someone can't make a shift.
- A worker's timesheet has their own hours, and a manager's has everyone's.
- Only managers see email addresses.

### Shifts and offers
- Nobody posts a shift or offers hours in someone else's name. A cut or a split only moves them.
- A shift's owner, job, note and time zone never change once it's posted.
- A shift that's been taken off the board never comes back.
- Offering adds just the minutes that were named, and withdrawing removes just those. One person's offers on a shift never touch.
- An accepted turn-down removes that helper from all the hours that the manager was shown. A refused one changes nothing.
- An offer lies within its shift, and is never from the shift's owner.
- Who was down to work a minute that has begun never changes.
- A cut, which reopens the rest of a shift, and a split, which approves its covered hours or reopens one leg, are the only changes to a shift's hours, or to a shift that has started.
- A cut or a split loses no minute and doubles none: the parts together are exactly the old shift.
- Reopening a leg changes who's down to work no other minute.

### Relays
- The proposed relay has the fewest handovers that the offers allow, leaving out the hours when a helper is on another shift.
- A shift stays with its owner until a manager approves a relay.
- An approved relay covers every minute of the shift exactly once, within the hours offered, also in each covered part after a cut or a split.
- Nothing is approved after its start.
- Nobody is given a minute that they didn't offer, or have withdrawn.
- Nobody covers two shifts at the same time, or is given cover during an open shift of their own.
- A manager only ever approves the relay that they were shown, and the approval names them. A split or a move is refused if the shift's hours or relay aren't those that they were shown.
- Moving a handover changes who works only the minutes between its old time and its new one. The shift is still covered exactly once in every minute, by the same people in the same order.

### What people are told
- No email or page tells someone that they're free of hours that they're down to work.
- Only the reader is ever shown as plain "You".

## Other rules

### Posting, offering and approving
- There's no rota. The app knows only the shifts that are posted.
- Hours are typed and shown in the workplace's time zone, by the server's rules for it. Nobody can post until it's set, and it can't change while a shift is on the board.
- A job or a name is refused if it has a line break of any kind, or a control character such as a tab. One that was saved earlier is kept, and emails show a space there. Direction marks and joiners are allowed, since some languages need them.
- A shift lasts up to 24 hours, even on the night that the clocks go back, and starts within a year. If its end isn't later on the clock than its start, it ends on the next day.
- A time that the clocks skip is refused. One that they repeat means the first when it's typed, and is shown and emailed with "(old time)" or "(new time)".
- Nobody posts two shifts that overlap, unless the first was taken off the board or started without cover.
- One person may have up to 1,000 shifts that are still to come or started in the last 30 days, including those that were taken off. Each part of a shift counts, but a cut or a split is never refused for that.
- A shift can't be edited. Take it off the board and post it again. A covered one has to be reopened first.
- Taking a shift off the board, or turning down an offer, is refused if the shift's hours have changed since the page showed them. The turn-down's dialog names those hours.
- The page offers hours by the quarter, and from a shift's exact start or to its exact end.
- One person's offers are joined if they touch, and then count as a new offer. Each may have up to six separate ones on a shift.
- Only a proposal says that it has the fewest handovers. An approved relay just gives the number.
- When two offers reach equally far, the older one is chosen.
- A helper may be in the proposals for two shifts at the same time. Approving one takes those hours out of the other.
- An open shift keeps its owner busy until it ends, even if it started without cover.
- A manager may approve a relay that they own or work in.
- Hours that are withdrawn and then offered again count as offered.
- A helper can't withdraw hours that have been approved. A manager reopens the shift, and its offers still stand.
- Turning down an offer removes all of that helper's offers on the shift. They may offer again.
- The timesheet counts a leg in the month that it starts in.
- People with the same name are numbered in the order that they joined, as in "Bo" and "Bo #2". People lists the email address of each. Someone whose name reads as "You", in any capitals, always has a number, as in "You #1".

### Moving a handover
- On a covered shift that hasn't started, a manager may move one handover to any other minute, after confirming both helpers' new hours. Each of the two legs keeps at least a minute, and stays within its helper's offer. The offers and the other legs don't change.
- The helper who gains minutes has to be free for them: not covering another shift then, and not on an open shift of their own. A clash in minutes that someone already had doesn't stop a move.
- The shift then counts as approved by that manager, at that time. Its other parts keep their own approvals.
- For each handover, a manager's page lists the quarter hours that it can be moved to, or says that there are none. Any other minute can be typed. A time that the clocks repeat means the first one that the handover can be moved to.
- Proposals take no account of a move, so reopening the whole shift forgets it. Reopening a leg or the rest uses the legs as they were moved.

### Splitting
- On an open shift that hasn't started, whose proposal has a leg and a gap, a manager may approve the covered hours, after confirming who works when and what stays with the owner. Each unbroken run of legs becomes a covered part with exactly those legs, and each gap an open part.
- On a covered shift, under way or not, a manager may reopen one leg that hasn't begun, after confirming. It becomes an open part without that helper's offer, and its page opens. The legs before it stay one covered part, and so do those after it, with their approval as it was.
- Withdrawing an offer from a page that showed it before a split is refused, unless the split left it whole in the earliest part. The refusal says that the shift was split, and names the helper's approved hours in the parts that haven't ended.
- Reopening a shift's only leg makes no new part.
- Each part is an ordinary shift with the same owner, job, note and reason, and the offers that fall within it, trimmed, in the same order. The earliest keeps the old link. Parts never rejoin.
- As after a cut, the new parts from reopening a leg have no offer from anyone who's disabled or a newcomer.
- Pages, dialogs and refusals say "part" in place of "shift" when they mean only that.
- On the board, a part says which hours it was first posted as part of. Its page lists all the parts, including any that have ended or been taken off. The halves of a cut are parts too.

### Dropping out
- While a covered shift is under way, a manager may cut it at any minute that's later than now and before its end, if its relay is still the one that they were shown. The page offers the handovers and the quarter hours.
- The shift then ends at that minute, still covered, with its legs and offers cut off there.
- The rest is a new, ordinary open shift with the same owner, job, note and reason. It has what's left of the offers, in the same order, except those of anyone who's disabled or a newcomer.
- Disabling someone, or making them a newcomer, removes their offers from the shifts that haven't started, and reopens those that needed them. The shifts that they posted stay.
- It also cuts a shift that's under way, at the start of their first leg that hasn't begun. A leg that has begun is left to the manager.

### Being due in two places
- A shift may be posted or reopened over cover that its owner has taken, and that cover stays approved.
- Both shifts then warn of it, on the board and on their own pages, with the person's name and each stretch that the open shift shares with a leg of theirs. A stretch is shown whole until it has ended.

### Emails
- Managers are emailed whenever a shift goes from needing cover to ready, or is ready as soon as it's reopened, cut or split.
- The owner and everyone who offered are emailed when a shift is approved, reopened, cut or taken off, and a helper when they're turned down. New shifts are emailed to those who ask for them, but parts aren't.
- An email about a decision gives its reader's hours in every part that hasn't ended. The owner's are those of the parts that are open or off the board. A helper's are their approved legs, and their offers on open parts that haven't started, which are *on hold*.
- It says that the shift is covered, or that a helper isn't needed for it, only if that's true of all those parts. Any email about just some of a shift calls it "Part of" or "The rest of" that shift.
- After a cut, a helper is told that their legs before it stand, unless that part has ended, and that the hours they offered after it are on hold.
- When the covered hours are approved, the owner and everyone who offered get one email.
- When a leg is reopened, the owner and everyone who offered any of its minutes get one email. It says what's open again.
- When a handover is moved, just its two helpers are emailed about it. If that frees one of them and makes another shift ready, the managers are told of that shift as usual.
- When someone becomes due in two places, they and the managers are emailed. A split doesn't email a clash that was already there.
- After 20 emails that one shift is ready, about one coworker's new shifts, or about the clashes that those cause, a reader gets at most one more an hour, and the rest are dropped. Each of the three is counted apart, and a restart resets the counts. Emails about decisions have no limit, and nor do those about a clash that a reopening causes.
- Whatever the mail relay's refusal, an email about a decision, or about a clash that a reopening causes, is tried again at least every quarter hour, for about three days or until its hours have ended. Any other email is given up if the relay says that the address or the message is bad.
- An email says how the shift stands when it's sent. If the shift has been cut or split by then, one about a decision or a clash speaks for all the hours that it had.
- Nobody is emailed about their own doing, except a manager who makes a shift ready from anywhere but that shift's page, as by acting on another or disabling someone.

# Reviews

## 2027-01-08, at 5841c15, after handovers could be moved

**No bug was found.** Five things are left for the owner to decide.

### What was tried
All of it ran on the built server, with a local mail relay.

- **Moves.** Times outside the offers or the shift, the same time, and a time with no handover were refused, as were a worker and a visitor. Of 16 moves at once, one succeeded, and each helper got one email.
- **About 3,600 random steps** by six people on overlapping shifts: offers, approvals, splits, reopenings and moves. The listed times, which moves were accepted, the "moved" and "ready" emails and the timesheet all matched a separate model. Nobody was double-booked.
- **The page, in Chromium.** Picked, typed and half-typed times, two handovers on one shift, the night that the clocks go back, a browser in another zone, a phone's width, and a page left open as the shift started.
- **Mail and restarts.** One bad address held up nobody else. Deferred emails outlived a kill, and arrived once, within about five minutes. A second server on the same data refused to start.
- **Odd input.** Fourteen people with one name, inviting an address that's taken, joining while invited, and the years 1 and 9999.
- **The largest input.** A relay of 720 legs and a shift in 1,440 parts, with a helper then disabled. Each timed call took under half a second, and the relay's page under three seconds.

### For the owner to decide
Worst first. Each was seen, and none breaks a rule in SPEC.md or NOTES.md. Ann's Till shift is 09:00–17:00.

1. **Should an email about one part say how the other parts stand?** Each part is an ordinary shift, so an approval's email speaks as if it were the whole. Only the hours in its last line of text show otherwise, and someone could stay home.
   - Bo offers 10:00–13:00, and the covered hours are approved. Cy is then approved for 09:00–10:00. Ann gets "Your shift is covered" and "A manager has approved cover for all of it", though 13:00–17:00 is still hers.
   - Bo offers 09:00–12:00, Cy 12:00–15:00 and Di 14:00–17:00, and all are approved. Cy's leg is reopened, and Ed is approved for it. Di gets "You aren't needed for this shift", though she still works 15:00–17:00.
2. **May a helper take back offered hours that the approved relay doesn't use?** Bo offers 09:00–16:00 and Cy 12:00–17:00, and Cy is approved from 16:00. Withdrawing 12:00–16:00 is refused, and so is withdrawing the whole offer. A manager can still move the handover to 12:00, so Cy goes from one hour to five, and is only told afterward. He has to keep those hours free until the shift starts, and his page doesn't say so.
3. **Should a refused email about a decision be tried again, or a manager be told?** The relay answered "550 5.2.2 Mailbox full" for a few seconds, as a handover was moved from 16:00 to 13:00. Both helpers' emails were given up after one try, and only the server's log says so. Cy would come three hours late. A deferral and a sending limit were both retried.
4. **Should the first half of a cut still speak of the fewest handovers?** With the offers in 2, move the handover to 13:00, and once the shift is under way, cut it at 15:00. The first half says "1 handover, the fewest that the offers allowed", though Bo offered all of it. That was only true of the whole shift. The hours are right.
5. **Should typing a repeated time ask which is meant?** On the night that the clocks go back, with both possible, typing 01:07 gives "1:07 AM (old time)", as NOTES.md says. To reach the second 01:07, a manager has to make that move and then type it again, so each helper is first emailed hours that weren't meant. The quarter hours list both.

## 2027-01-08, at 169c5bc, where the review above didn't look

**Three bugs were found.** The first two need a manager to split a shift just as someone else acts on it, and none of them damages what's saved. Three more things are left for the owner to decide, besides the five above.

### Bugs
Worst first. Each was seen in Chromium, on the built server. Mia and Max are managers, and Ann's Till shift is 09:00–17:00.

1. **Turning down an offer on a shift that has just been split leaves the helper approved, and can tell him that he isn't needed.**
   - *Input.* Cy is approved for Ed's Bar shift, 09:00–11:00, and offers all of Till. Mia chooses "Turn down an offer" and "Cy's offer". While her dialog is open, Max approves the covered hours. Five seconds later, she presses "Turn down".
   - *Right answer.* She's refused and told why, and nothing changes, as when Max approves a whole relay ("This shift is already covered."). She chose to remove Cy from 09:00–17:00, and NOTES.md says that turning down "removes all of that helper's offers on the shift".
   - *What it did.* It accepted, with no message, and removed only his offer of 09:00–11:00. Cy is still approved for 11:00–17:00, but after "You're working Friday 11:00–17:00" he gets "You aren't needed for this shift", so he may stay home. If Bo offers just 11:00–17:00 and is turned down in the same way, it's also accepted with no message, and nothing changes at all.
2. **A helper whose withdrawal crosses a split is told that he has already withdrawn, though he's now approved.**
   - *Input.* Bo offers 11:00–17:00, and presses "Withdraw". His request takes 1.5 seconds to arrive, and meanwhile Max approves the covered hours.
   - *Right answer.* A refusal that says what's true. When Max approves a whole relay in that time, Bo gets "Those hours have been approved. Ask a manager to reopen the shift."
   - *What it did.* It said "You've already changed or withdrawn that offer", which he hadn't. His page then showed the 09:00–11:00 part, with no offer of his and "Can you take a piece?", as if the withdrawal had worked. He's down to work 11:00–17:00, and was emailed that, but he has been given reason to think that he got out of it.
3. **A coworker whose name is "You" is shown to everyone as themselves.**
   - *Input.* Invite a worker named You, which is a Chinese given name. She offers all of Till, and is approved. Bo, who offered nothing, opens the shift.
   - *Right answer.* Bo can tell that the hours are someone else's, as he can with two people of one name.
   - *What it did.* The timeline has "You", and the approved relay has "You, 9:00 AM – 5:00 PM, 8h", which are the words that he'd see for a leg of his own.

### For the owner to decide
Worst first, and each was seen. Bo offered 09:00–16:00 of Till and Cy 12:00–17:00.

1. **Should an email wait for an older one to the same person?** Mia approves, and the mail relay takes 45 seconds over Cy's email. After 30 of them, she moves the handover to 13:00. Cy gets "You're working Sunday 13:00–17:00", and then "You're working Sunday 16:00–17:00", so the last to arrive is three hours out. Its Date header is the earlier one. NOTES.md's "how the shift stands when it's sent" holds only for when the sending begins.
2. **Should someone who's disabled by mistake be told what they lost?** With the relay approved, Mia disables Cy, and enables him three seconds later. His offer and his leg are gone, and Di is then approved in his place. He gets no email about any of it, so he'd still come in.
3. **Should a manager be warned when hours go back to someone who has left?** With the relay approved, Mia disables Ann, and then reopens a leg. Its page says "This shift stays with Ann until a manager approves a relay", with no sign that Ann is disabled, and Ann isn't emailed. If nobody offers, nobody comes.

### What was tried
All of it ran on the built server, with a local mail relay.

- **Shifts under way, on the real clock.** About 4,300 accepted random steps on shifts of a few minutes. They included 102 approvals of the covered hours, 409 reopened legs, 27 cuts by hand, and 162 times that someone was disabled or made a newcomer. Nobody was double-booked, no begun minute changed hands, and the timesheet agreed. Everyone on the team whose hours someone else changed was emailed, and no email named hours that they didn't have. Each new clash and each ready shift was emailed too, and a restart lost nothing.
- **Stale and repeated presses.** Dialogs left open through an offer, a move, a split and the Back button, and double clicks on Approve, Post and Offer. Only bugs 1 and 2 went wrong.
- **Upgrades.** Data from three earlier releases opened, with its reasons still private, and the first release's waiting emails arrived. Going back worked as README.md says. The first release refused the newer data, and harmed nothing.
- **All 598 time zones,** with about 2,200 shifts, most of them around the coming year's clock changes, compared with Python's. 583 agreed. The other 15 are in Canada, Cuba, Moldova, Morocco and Western Sahara, and I couldn't judge them, since the server has the rules of 2026f and Python had 2025b. A browser's old names, such as Asia/Calcutta, are accepted.
- **Accounts.** Joining by code, a newcomer's calls, a manager acting on an admin's invitation or on another manager, and demoting or disabling a manager whose page was open. Reasons and addresses left the screen at once, and no reason reached the log or the browser's storage.
- **The timesheet's** totals, with filters, similar names and more than one page of rows.
- **Odd text and browsers.** Hebrew and Arabic names, markup in a note, and six browser languages. An unbroken name of 100 letters, or a job of 60, runs off a phone's screen. Withdrawing an invitation for "Sam" renumbers the later ones, so "Sam #2" then means someone else.

**Not tried:** the Dockerfile and out/backup. `stet release` passed, but `--verify` and `stet deploy docker` need extra tools that this toolchain doesn't have.

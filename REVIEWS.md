# Reviews

## 2027-01-08, at 5841c15, after handovers could be moved

**No bug was found.** Five things are left for the owner to decide.

### What was tried
All of it ran on the built server, with a local mail relay.

- **Moves.** Times outside the offers or the shift, the same time, and a time with no handover were refused, as were a worker and a visitor. Of 16 moves at once, one succeeded, and each helper got one email.
- **About 3,600 random steps** by six people on overlapping shifts: offers, approvals, splits, reopenings and moves. The listed times, which moves were accepted, the "moved" and "ready" emails and the timesheet all matched a separate model. Nobody was double-booked.
- **The page, in Chromium.** Picked, typed and half-typed times, two handovers on one shift, the night that the clocks go back, a browser in another zone, a phone's width, and a page left open as the shift started.
- **Mail and restarts.** One bad address held up nobody else. Deferred emails outlived a kill, and arrived once, within about five minutes. A second server on the same data refused to start.
- **Odd input.** Fourteen people with one name, inviting an address that's taken, joining while invited, and the years 1 and 9999.
- **The largest input.** A relay of 720 legs and a shift in 1,440 parts, with a helper then disabled. Each timed call took under half a second, and the relay's page under three seconds.

### For the owner to decide
Worst first. Each was seen, and none breaks a rule in SPEC.md or NOTES.md. Ann's Till shift is 09:00–17:00.

1. **Should an email about one part say how the other parts stand?** Each part is an ordinary shift, so an approval's email speaks as if it were the whole. Only the hours in its last line of text show otherwise, and someone could stay home.
   - Bo offers 10:00–13:00, and the covered hours are approved. Cy is then approved for 09:00–10:00. Ann gets "Your shift is covered" and "A manager has approved cover for all of it", though 13:00–17:00 is still hers.
   - Bo offers 09:00–12:00, Cy 12:00–15:00 and Di 14:00–17:00, and all are approved. Cy's leg is reopened, and Ed is approved for it. Di gets "You aren't needed for this shift", though she still works 15:00–17:00.
2. **May a helper take back offered hours that the approved relay doesn't use?** Bo offers 09:00–16:00 and Cy 12:00–17:00, and Cy is approved from 16:00. Withdrawing 12:00–16:00 is refused, and so is withdrawing the whole offer. A manager can still move the handover to 12:00, so Cy goes from one hour to five, and is only told afterward. He has to keep those hours free until the shift starts, and his page doesn't say so.
3. **Should a refused email about a decision be tried again, or a manager be told?** The relay answered "550 5.2.2 Mailbox full" for a few seconds, as a handover was moved from 16:00 to 13:00. Both helpers' emails were given up after one try, and only the server's log says so. Cy would come three hours late. A deferral and a sending limit were both retried.
4. **Should the first half of a cut still speak of the fewest handovers?** With the offers in 2, move the handover to 13:00, and once the shift is under way, cut it at 15:00. The first half says "1 handover, the fewest that the offers allowed", though Bo offered all of it. That was only true of the whole shift. The hours are right.
5. **Should typing a repeated time ask which is meant?** On the night that the clocks go back, with both possible, typing 01:07 gives "1:07 AM (old time)", as NOTES.md says. To reach the second 01:07, a manager has to make that move and then type it again, so each helper is first emailed hours that weren't meant. The quarter hours list both.

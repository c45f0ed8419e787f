# Notes

## Open questions
- **May a manager approve a relay for their own shift, or one that they work in?** They may, so that a workplace with one manager isn't stuck. The shift says who approved it.
- **Is someone busy during a shift that they've posted?** Yes, while it's open, since it's still theirs. Once it's covered or taken off the board, those hours are free to offer.
- **Can a relay be approved after the shift has started?** No, since its first helper may never have come. Post the hours that are left as a new shift.
- **What about ordinary shifts?** The app has no rota. It knows only the shifts that are posted, so it can't tell that an offer clashes with one that never was.

## Rules that always hold

### Who may see and do what
- A visitor, and a newcomer whom no manager has let in, see nothing of the board.
- A worker sees every posted shift, with its offers and its relay. They post their own shifts and take them back, and make and withdraw their own offers.
- A manager can also turn down an offer, approve a relay, reopen a covered shift, take any shift off the board, let people in and set the workplace's time zone.
- An admin can also make managers.
- Only its owner and the managers see why someone can't make a shift.
- Only managers see email addresses.

### Shifts and offers
- Nobody posts a shift or offers hours in someone else's name.
- A shift's owner and hours never change once it's posted.
- An offer lies within its shift, and is never from the shift's owner.
- Nothing about a shift changes once it has started.

### Relays
- The proposed relay has the fewest handovers that the offers allow.
- A shift stays with its owner until a manager approves a relay.
- An approved relay covers every minute of the shift exactly once.
- Nobody is given a minute that they didn't offer, or have withdrawn.
- Nobody covers two shifts at the same time.
- A manager only ever approves the relay that they were shown.

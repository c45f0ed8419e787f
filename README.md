# Cover My Shift in Pieces

A shift board for one workplace. A worker posts a shift that they can't make, and coworkers offer whichever hours they can take. The app draws the offers on a timeline, marks the gaps, and proposes the relay with the fewest handovers. Each helper sees the hours that they would actually work, and is emailed when a manager approves. Until the shift starts, a manager can move a handover to share the hours differently. If there are gaps, a manager can approve just the covered hours, and if a helper drops out, reopen just their leg. Either one *splits* the shift into parts, each an ordinary shift from then on. Mid-shift, a manager can also reopen all the rest, which *cuts* it in two. A monthly timesheet lists who covered what.

    ADMIN_EMAIL=you@example.com ADMIN_PASSWORD=a-long-password stet run --watch

Open http://127.0.0.1:8081, sign in as that admin, and choose the workplace's time zone. Then invite your team under People, or let them in there once they've joined. `stet run` prints each email instead of sending it, and needs Node 22.15 or later. Admins make managers, and can demote or disable each other.

## Limits
- A helper can't withdraw the unused hours of an approved offer, and a move may give them those hours.
- A slow mail relay can deliver emails out of order.
- Someone who's disabled isn't told what they lost, even if they're enabled again.
- Open hours stay with an owner who's disabled, with no warning.
- A typed time that the clocks repeat means the first possible one.

## What's proved
`stet prove --thorough` shows that no change that the server makes can break these, even by a route that's added later.

- An approved relay covers every minute of its shift exactly once, and gives each helper only minutes that they're still offering.
- Nobody is in two approved relays at the same time, or is given cover during an open shift of their own. They may still post such a shift afterward, or have one reopened.
- Only a manager approves a relay, moves a handover or undoes an approval.
- An approval records who gave it, or who last moved a handover, and when. A cut or a reopened leg leaves that as it was.
- Nobody posts a shift or offers hours in someone else's name. Only that person or a manager can take either away.
- One person's offers on a shift never touch or overlap.
- A shift's owner, job, note and time zone never change. Cuts and splits are the only changes to its hours, or to a shift that has started.
- Who was down to work a minute that has begun never changes.
- Only a manager cuts or splits a shift. The parts together are exactly the old shift, with no minute lost or doubled. The earliest keeps the link, and at least one is open.
- Each part has the shift's owner, job, note and reason, and no offer that wasn't made on the whole.
- An open shift is only split before it starts.
- Cutting or splitting a covered shift only opens hours that haven't begun: a whole leg, or the rest of a shift that's under way. The other hours keep their helpers.
- A covered shift has to be reopened before it's taken off the board or given another relay. Moving one handover needs no reopening, and keeps the same people, order and offers.
- A shift that's off the board stays off.
- A shift is posted in the workplace's time zone, which doesn't change while any shift is on the board.

It also shows these, of the routes that there are today. A *leaver* is someone who has been disabled or made a newcomer.

- **Offers.** Offering adds just the minutes that were named, and withdrawing removes just those. Turning down removes just that helper's offers, and reopening a whole shift keeps them all.
- **The proposal.** It gives people only minutes that they've offered and are free for, and leaves a gap only where there's nobody like that. If any relay is possible, the proposal is one, and no other has fewer handovers.
- **Stale pages.** Approving, cutting, reopening a leg and moving a handover are refused unless the relay that the page sent is still the current one. Taking a shift off, or turning down an offer, is refused unless it still has the hours that the page sent.
- **Turning down.** If it's accepted, the helper has no offer or leg left in that shift, which is all the hours that the page sent. If it's refused, no shift changes and no email is queued.
- **Approval.** What's saved is the proposal, and the offers all stay.
- **Approving the covered hours.** Each part is either covered by the proposal's legs, or is open and has none of their minutes. It has the offers that fall in it, and no other shift changes. That each run of legs and each gap makes just one part is only tested.
- **Cuts.** The cut is at the minute that the manager chose. The first half keeps its legs and offers up to there. The rest is open, and has what's left of every offer but the leavers'.
- **Reopening a leg.** Just the chosen leg is opened, without its helper's offer, and nobody gains or loses any other minute of work. Other offers stay, apart from leavers'.
- **Moving a handover.** The chosen handover goes to the chosen minute. Only the minutes between its old time and its new one change hands, and the same people still cover every minute once, in the same order. The approval then names that manager, and no other shift changes.
- **Where a handover can go.** A move is possible just when the time is new, both legs keep a minute, and the helper who gains minutes offered them and is free. The server gives a manager's page exactly those times. Picking out the quarter hours, and finding the minute that was typed, are only tested.
- **A manager isn't refused for nothing.** With an up-to-date page, and in time, they can approve a ready relay, or the covered hours of one that has a leg and a gap. They can also cut at any minute that's to come, reopen any leg that hasn't begun, and make any possible move. That the limit of 1,000 shifts never gets in the way is only tested.
- **When someone becomes a leaver.** They're taken out of every shift on the board that hasn't started, and every leg that hasn't begun. A shift that hasn't started keeps everyone else's offers, and is only reopened if it needed them. One that's under way is only cut where a leg of theirs begins.
- **Being due in two places.** Both shifts warn of each minute that someone's open shift shares with an approved leg of theirs, under that person's name, until it's over. They warn of no other minute that's to come.
- **The board.** Only the team gets it. It has every shift that hasn't ended or been taken off. Each shift's gaps and helpers' hours agree with its proposed or approved relay, and an open one that hasn't started is "ready" just when its proposal is complete. Everyone who has offered has a row with their own offers, and only the reader's is marked as theirs.
- **Reasons.** The code that reads a private reason gives it only to its writer or a manager. For anyone else, the board and a shift's details are the same with or without it, and so are their refusals. That no other route gives it away is only tested.
- **The timesheet.** Each line is an approved leg at its true length, and a worker gets only their own. That a month has just its own legs, each once, is only tested.

Where the proofs stop:

- They end at the server's replies, so they don't cover the page or the emails.
- For a cut or a reopened leg, finding who the leavers are is only tested.
- They trust Stet's own store and sign-in, and don't rule out a panic.
- They follow a board from its empty start. If another release saved the data, the server checks it at startup for broken relays, double bookings and offers that touch.

A few rules are checked on every call instead. An offer lies within its shift and isn't from its owner, a post keeps to the limit of 1,000 shifts for one person, and a new job or name is on one line. So is each paragraph of an email about a shift.

## What's only tested
`stet test --thorough --scripts` tests the rest.

- That valid posts, offers, withdrawals and the other changes are accepted. Drawn steps by four people are compared, minute by minute, with a plain model, before the shifts start and while they're under way.
- Which offer wins a tie, also after a cut, and that nobody posts two shifts that overlap, or one that's over a year ahead.
- Which accounts count as managers, who gives roles and sees email addresses, and that no other route gives away a reason.
- All that the screens show, including the timeline and the totals, that the Approve button sends the relay on the screen, that a turn-down sends the hours in its dialog, and that a move is confirmed with the hours that it gives.
- Finding a shift's parts, how each of them stands in their list, and the hours that were first posted.
- That people with the same name are told apart, and that only the reader is shown as plain "You".
- Who is emailed and how often, including when a shift becomes ready or a clash begins, and the words of emails and refusals.
- That an email about a decision gives its reader's hours in every part that hasn't ended, on drawn parts, and that pages don't call a part the shift.
- That a withdrawal which crosses a split says so, and names the helper's approved hours.
- That an email about a decision is tried again for three days, whatever code the mail relay refuses it with.
- Turning clock times into minutes and back, including overnight shifts and the nights when the clocks change. The compiler keeps the page from using the browser's own time zones.
- People acting at once, lost replies and crashes. These try a sample of the possible orders and faults.
- A board of 300 shifts with 8 offers each, on the built server, and then with a year of one person's twice-daily shifts and as many as another can post, some of which clash with their cover. A 24-hour shift is then split into 1,440 parts, a withdrawal crosses that split, and a handover is moved in a relay of 720 legs.

## Reading the code
NOTES.md has the rules. share/relay.stet builds a relay, and src/cover.stet fits it around people's other shifts. src/cuts.stet cuts a shift, src/splits.stet splits one, src/handovers.stet moves a handover, src/clashes.stet finds who is due in two places, and src/knock_on.stet emails what one shift's change does to others. src/state.stet has what's saved, src/rules.stet and src/split_rules.stet how that may change, and src/access.stet who may do what. The page starts at site/src/app.stet.

The page uses Stet's look, data table, tabs, menus, dialogs, toasts, tooltips, combobox and range slider. The timeline is drawn by hand, since there's no part for one.

## Putting it online
The time zones' rules are built into the server. If yours change, build it again with a newer Stet, and check the shifts that are already posted for after the change, since their hours on the clock will move.

Once a shift has been cut, a release from before there were cuts won't start on the data, so take a backup before you upgrade from one. A release from before splits or moved handovers does start on the data, but may not read the emails that are still waiting to be sent.

For a hosting service, run `stet release --verify --target x86_64-linux-gnu` and then `stet deploy docker`, which adds a Dockerfile and out/backup. Ship everything in out/, and give it these settings. `stet doc DEPLOY BACKUPS` has the rest.
- HOST=0.0.0.0 serves other machines, and PORT is 8080 by default. HOSTS lists the names that people call it by, separated by commas, such as notes.example.com or a router's nas.lan or nas.fritz.box. The server refuses any other, apart from an address or a local name such as localhost.
- STET_BEHIND_PROXY=https says that a proxy in front of it handles TLS. With no proxy, as on a local network, set it to `none`. Passwords and cookies then travel unencrypted.
- DATA is the folder that it saves in, which has to be on a disk that lasts. After the first start, set DATA_THERE=1, so that it won't start empty if that disk is missing. Back it up with `out/backup --from FOLDER --to NEW_FOLDER`, and never with cp.
- ADMIN_EMAIL and ADMIN_PASSWORD add an admin. Use an address that's yours, since its mail can reset the password. If no admin can sign in, a new address adds another.
- SMTP is the mail relay's HOST:PORT, and SMTP_LOGIN is user:password@HOST if it needs a login. MAIL_FROM is the sender's address, and SITE_URL is where a mail's links lead.

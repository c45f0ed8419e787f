# Cover My Shift in Pieces

A shift board for one workplace. A worker posts a shift that they can't make, and coworkers offer whichever hours they can take. The app draws the offers on a timeline, marks the gaps, and proposes the relay with the fewest handovers. Each helper sees the hours that they would actually work, and is emailed when a manager approves. Until the shift starts, a manager can move a handover to share the hours differently. If there are gaps, a manager can approve just the covered hours, and if a helper drops out, reopen just their leg. Either one *splits* the shift into parts, each an ordinary shift from then on. Mid-shift, a manager can also reopen all the rest, which *cuts* it in two. A monthly timesheet lists who covered what.

    ADMIN_EMAIL=you@example.com ADMIN_PASSWORD=a-long-password stet run --watch

Open http://127.0.0.1:8081, sign in as that admin, and choose the workplace's time zone. Then invite your team under People, or let them in there once they've joined. `stet run` prints each email instead of sending it, and needs Node 22.15 or later. Admins make managers, and can demote or disable each other.

## What's proved
`stet prove --thorough` shows that no change that the server makes can break these, even by a route that's added later.

- An approved relay covers every minute of its shift exactly once, and gives each helper only minutes that they're still offering.
- Nobody is in two approved relays at the same time, or is given cover during an open shift of their own. They may still post such a shift afterward, or have one reopened, and both shifts then warn of it.
- Only a manager approves a relay, moves a handover or undoes an approval. An approval says who gave it or last moved a handover, and when, which a cut or a reopened leg leaves as it was.
- Nobody posts a shift or offers hours in someone else's name. Only that person or a manager can take either away. Each part of a shift keeps its owner, and has no offer that wasn't made on the whole.
- One person's offers on a shift never touch or overlap.
- A shift's owner, job, note and zone never change. Cuts and splits are the only changes to its hours, or to a shift that has started.
- Who was down to work a minute that has begun never changes.
- Only a manager cuts or splits a shift. Each of its minutes is then in exactly one part, and the parts have no others. They have the same owner, job, note and reason, the earliest keeps the link, and at least one is open.
- An open shift is only split before it starts. In a covered one, an open part hasn't begun, and is either one leg or the rest of a shift that's under way. Its covered parts keep their legs.
- A shift that's off the board stays off. A covered one has to be reopened before it's taken off or given another relay, unless just one handover moves, with the same people, order and offers.
- A shift is posted in the workplace's time zone, which doesn't change while any is on the board.

It also shows these, of the routes that there are today.

- **Offers.** Offering adds just the minutes that were named, and withdrawing removes just those. Turning down removes just that helper's offers, and reopening a whole shift keeps them all. Disabling someone, or making them a newcomer, takes them out of every shift on the board that hasn't started, and every leg that hasn't begun. In a shift that hasn't started, the step that does so keeps everyone else's offers, and reopens it only if it needed them. It cuts one that has started only where a leg of theirs begins.
- **Cuts.** A manager's cut is at the minute that they chose, and only if the relay is the one that their page sent. One who sends the latest relay and a minute that's to come isn't refused by the route. The first half keeps its legs and offers up to the cut. The rest is open, and has what's left of every offer but the leavers'. Finding who has left, the offers' order of age, and that the limit of 1,000 doesn't get in the way are only tested.
- **Approving the covered hours.** It's only done if the hours and the relay that the page sent are still the shift's and its proposal. Each part is covered by just those legs, or is open and has none of their minutes, and has the offers that fall in it. No other shift changes. A manager who sends the latest proposal in time isn't refused by the route, if it has a leg and a gap. That each run of legs and each gap makes just one part is only tested.
- **Reopening a leg.** It's only done if the hours and the relay are the ones that the page sent. Just the chosen leg is opened, without its helper's offer, and nobody gains or loses any other minute of work. Other offers stay, apart from leavers'. A manager who sends the latest relay and a leg that hasn't begun isn't refused by the route. As with a cut, finding who has left, and that the limit doesn't get in the way of either split, are only tested.
- **Moving a handover.** It's only done if the hours and the relay are the ones that the page sent. The chosen handover goes to the chosen minute, and nobody gains or loses a minute that isn't between its old time and its new one. The same people still cover every minute once, in the same order. The approval then names that manager, and nothing else changes. A manager who sends the latest relay before the shift starts is refused by the route just if the time is the same, a leg would be left without a minute, or the helper who gains a minute didn't offer it or is on another shift then. For each handover, the server gives the page exactly the minutes that it can be moved to. Picking out the quarter hours, and finding the minute that was typed, are only tested.
- **Taking a shift off.** It's only done if the shift has the hours that the page sent.
- **Two places.** Of the minutes that aren't over, a shift's warnings have just those that someone's open shift shares with an approved leg of theirs, under that person's name.
- **The proposal.** It gives people only minutes that they've offered and are free for, and leaves a gap only where there's nobody like that. If any relay is possible, the proposal is one, and no other has fewer handovers.
- **The board.** Only the team gets it. It has every shift that hasn't ended or been taken off, with its proposed or approved relay. The gaps and the helpers' hours that it sends agree with that relay, and an open shift that hasn't started is "ready" just when its proposal is complete. Everyone who has offered has a row with their own offers, and only the reader's is marked as theirs.
- **Approval.** What's saved is the relay that the manager's page sent, and only if that's still the proposal. The offers all stay. A manager who sends the latest proposal of a ready shift isn't refused.
- **Reasons.** Only one function can read a private reason, and it gives that only to its writer or a manager. For anyone else, the replies for the board and for one shift are the same with or without it, including refusals.
- **The timesheet.** Each line is an approved leg at its true length, and a worker gets only their own. That it has each of the month's legs once is only tested.

The proofs trust Stet's own store and sign-in, and don't rule out a panic. They stop at the server's replies, so they don't cover the page. They follow a board from its empty start. For rows that another release saved, each relay, double booking and touching offers are checked when the server starts.

That an offer lies within its shift, and isn't from its owner, is checked at run time, whenever a shift is saved. So is the limit of 1,000 shifts for one person. That a new job or name is on one line is checked on every call, and each paragraph of an email about a shift is checked as it's written.

## What's only tested
`stet test --thorough --scripts` tests the rest.

- That valid posts, offers, withdrawals and the other changes are accepted. Drawn steps by four people are compared, minute by minute, with a plain model, before the shifts start and while they're under way.
- Which offer wins a tie, and that nobody posts two shifts that overlap, or one that's over a year ahead.
- Which accounts count as managers, who gives roles and sees email addresses, and that no other route gives away a reason.
- All that the screens show, including the timeline and the totals, that the Approve button sends the relay on the screen, and that a move is confirmed with the hours that it gives.
- Finding a shift's parts, how each of them stands in their list, and the hours that were first posted.
- That people with the same name are told apart.
- Who is emailed and how often, including when a shift becomes ready or a clash begins, and the words of emails and refusals.
- Turning clock times into minutes and back, including overnight shifts and the nights when the clocks change. The compiler keeps the page from using the browser's own time zones.
- People acting at once, lost replies and crashes. These try a sample of the possible orders and faults.
- A board of 300 shifts with 8 offers each, on the built server, and then with a year of one person's twice-daily shifts and as many as another can post, some of which clash with their cover. A 24-hour shift is then split into 1,440 parts, and a handover is moved in a relay of 720 legs.

## Reading the code
NOTES.md has the rules. share/relay.stet builds a relay, and src/cover.stet fits it around people's other shifts. src/cuts.stet cuts a shift, src/splits.stet splits one, src/handovers.stet moves a handover, src/clashes.stet finds who is due in two places, and src/knock_on.stet emails what one shift's change does to others. src/state.stet has what's saved, src/rules.stet and src/split_rules.stet how that may change, and src/access.stet who may do what. The page starts at site/src/app.stet.

The page uses Stet's look, data table, tabs, menus, dialogs, toasts, tooltips, combobox and range slider. The timeline is drawn by hand, since there's no part for one.

## Putting it online
The time zones' rules are built into the server. If yours change, build it again with a newer Stet, and check the shifts that are already posted for after the change, since their hours on the clock will move.

Once a shift has been cut, a release from before there were cuts won't start on the data, so take a backup before you upgrade from one. A release from before splits or moved handovers does start on the data, but may not read the emails that are still waiting to be sent.

For a hosting service, run `stet release --verify --target x86_64-linux-gnu` and then `stet deploy docker`, which adds a Dockerfile and out/backup. Ship everything in out/, and give it these settings. `stet doc DEPLOY BACKUPS` has the rest.
- HOST=0.0.0.0 serves other machines, and PORT is 8080 by default. HOSTS lists the names that people call it by, separated by commas, such as notes.example.com or a router's nas.lan or nas.fritz.box. The server refuses any other, apart from an address or a local name such as localhost.
- STET_BEHIND_PROXY=https says that a proxy in front of it handles TLS. With no proxy, as on a local network, set it to `none`. Passwords and cookies then travel unencrypted.
- DATA is the folder that it saves in, which has to be on a disk that lasts. After the first start, set DATA_THERE=1, so that it won't start empty if that disk is missing. Back it up with `out/backup --from FOLDER --to NEW_FOLDER`, and never with cp.
- ADMIN_EMAIL and ADMIN_PASSWORD add an admin. Use an address that's yours, since its mail can reset the password. If no admin can sign in, a new address adds another.
- SMTP is the mail relay's HOST:PORT, and SMTP_LOGIN is user:password@HOST if it needs a login. MAIL_FROM is the sender's address, and SITE_URL is where a mail's links lead.

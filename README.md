# Cover My Shift in Pieces

This is a shift board for one workplace. It's for the times when someone can't make a shift, and no one coworker can take all of it.

The worker posts the shift, and coworkers offer whichever hours they can spare. The app joins their offers into a *relay*, in which each helper works a stretch and then hands over to the next. A manager approves the relay, and each helper is told the hours that they'll actually work. Until then, the shift stays with the worker who posted it, who is its *owner*.

## Cover your first shift
In this example, Ann can't make her shift, and Bo and Cy cover it between them. You play everyone, in one browser. You need Stet, and Node 22.15 or later.

1. **Start the server** from this folder, and wait until it prints `ready 8080`. It saves its data in data/, and prints each email in the terminal instead of sending it.

       ADMIN_EMAIL=you@example.com ADMIN_PASSWORD=a-long-password stet run

2. **Set up the workplace.** Open http://127.0.0.1:8080, and sign in with that address and password. You're the admin, who can do all that a manager can. Choose your time zone, and press **Save time zone**.
3. **Invite the team.** Under **People**, invite Ann as ann@example.com, Bo as bo@example.com and Cy as cy@example.com. The terminal prints a link for each of them.
4. **Sign in as Ann.** Open her link, type a password, and press **Set password**. Then press **Sign in with it**, which signs you out, and sign in with her address and that password.
5. **Post her shift.** Press **Post a shift**. Enter Till as the job, tomorrow as the day, and 9:00 AM and 5:00 PM as the times, and press **Post shift**. Its page says "8h to cover".
6. **Offer Bo's hours.** Sign in as Bo, as you did for Ann, and open **Till** on the board. Choose from 9:00 AM until 2:00 PM, and press **Offer these hours**. The timeline now has a gap after Bo, and the page says "3h to cover".
7. **Offer Cy's hours.** Sign in as Cy, and offer from 12:00 PM until 5:00 PM. The page says "Ready to approve". Bo's offer already reaches 2:00 PM, so it tells Cy "You'd work 2:00 PM – 5:00 PM, once it's approved."
8. **Approve the relay.** Sign out by the menu at the top right, and sign in as you@example.com again. Open **Till**, and press **Approve relay**. The page says "Covered".
9. **See each helper's hours.** The terminal prints an email for each of them, which gives Bo 09:00–14:00 and Cy 14:00–17:00. Each also finds theirs under **My hours**. Your **Timesheet** for that month has 5h for Bo and 3h for Cy.

People can also create their own accounts. They're *newcomers*, who see nothing until a manager lets them in under **People**. Admins make managers there, and can demote or disable each other.

## When plans change
One helper's stretch of a relay is a *leg*. A shift is *open* until a relay is approved, and then it's *covered*. From a shift's page, a manager can do these things too.

- **Move a handover,** to share the hours differently, as long as the shift hasn't started.
- **Reopen the shift** before it starts. It goes back to its owner, and its offers still stand.
- **Approve just the covered hours,** if the offers leave gaps. The gaps stay open.
- **Reopen one leg** that hasn't begun, if its helper drops out. The other legs stand.
- **Reopen the rest** of a shift that's under way, from any minute that's to come.

The last three divide the shift into *parts*, each of which is an ordinary shift from then on. Approving the covered hours or reopening a leg is called a *split*, and reopening the rest is called a *cut*.

Someone who is disabled, or made a newcomer, is a *leaver*. The app takes them out of the cover that's still to come.

## Limits
- A helper can't withdraw the unused hours of an approved offer, and a move may give them those hours.
- A slow mail relay can deliver emails out of order.
- Someone who's disabled isn't told what they lost, even if they're enabled again.
- Open hours stay with an owner who's disabled, with no warning.
- A typed time that the clocks repeat means the first possible one.

## What's proved
`stet prove --thorough` proves these for every input.

### Of every change
No change that the server makes can break these, even by a route that's added later.

**Cover is complete, and nobody is double-booked.**
- An approved relay covers every minute of its shift exactly once, and gives each helper only minutes that they're still offering.
- Nobody is in two approved relays at the same time, or is given cover during an open shift of their own. They may still post such a shift afterward, or have one reopened.
- One person's offers on a shift never touch or overlap.

**Only the right people make changes.**
- Only a manager approves a relay, moves a handover, undoes an approval, or cuts or splits a shift.
- An approval records who gave it, or who last moved a handover, and when. A cut or a reopened leg leaves that as it was.
- Nobody posts a shift or offers hours in someone else's name. Only that person or a manager can take either away.

**What's settled stays settled.**
- A shift's owner, job, note and time zone never change. Cuts and splits are the only changes to its hours, or to a shift that has started.
- Who was down to work a minute that has begun never changes.
- A covered shift has to be reopened before it's taken off the board or given another relay. Moving one handover needs no reopening, and keeps the same people, order and offers.
- A shift that's off the board stays off.
- A shift is posted in the workplace's time zone, which doesn't change while any shift is on the board.

**Cuts and splits lose nothing.**
- The parts together are exactly the old shift, with no minute lost or doubled. The earliest keeps the link, and at least one is open.
- Each part has the shift's owner, job, note and reason, and no offer that wasn't made on the whole.
- An open shift is only split before it starts.
- Cutting or splitting a covered shift only opens hours that haven't begun, which are either a whole leg or the rest of a shift that's under way. The other hours keep their helpers.

### Of today's routes
**Offers and proposals are right.**
- Offering adds just the minutes that were named, and withdrawing removes just those. Reopening a whole shift keeps all of its offers.
- Turning down removes just that helper's offers, and leaves them no offer or leg in that shift. If it's refused, no shift changes and no email is queued.
- The proposal gives people only minutes that they've offered and are free for, and leaves a gap only where there's nobody like that. If any relay is possible, the proposal is one, and no other has fewer handovers.

**A manager decides on what they saw.**
- Approving, cutting, reopening a leg and moving a handover are refused unless the relay that the page sent is still the current one. Taking a shift off, or turning down an offer, is refused unless the shift still has the hours that the page sent.
- With an up-to-date page, and in time, a manager can approve a ready relay, or the covered hours of one that has a leg and a gap. They can also cut at any minute that's to come, reopen any leg that hasn't begun, and make any possible move. That the limit of 1,000 shifts never gets in the way is only tested.

**Each decision does just what it says.**
- Approving saves the proposal, and the offers all stay.
- Approving the covered hours makes parts that are either covered by the proposal's legs, or open with none of their minutes. Each has the offers that fall in it, and no other shift changes. That each run of legs and each gap makes just one part is only tested.
- A cut is at the minute that the manager chose. The first half keeps its legs and offers up to there. The rest is open, and has what's left of every offer but the leavers'.
- Reopening a leg opens just that leg, without its helper's offer, and nobody gains or loses any other minute of work. Other offers stay, apart from leavers'.
- A moved handover goes to the chosen minute. Only the minutes between its old time and its new one change hands, and the same people still cover every minute once, in the same order. The approval then names that manager, and no other shift changes.
- A move is possible just when the time is new, both legs keep a minute, and the helper who gains minutes offered them and is free. The server gives a manager's page exactly those times. Picking out the quarter hours, and finding the minute that was typed, are only tested.
- A leaver is taken out of every shift on the board that hasn't started, and every leg that hasn't begun. A shift that hasn't started keeps everyone else's offers, and is only reopened if it needed them. One that's under way is only cut where a leg of theirs begins.

**The server's replies are true, and keep reasons private.**
- Only the team gets the board, which has every shift that hasn't ended or been taken off.
- Each shift's gaps and helpers' hours agree with its proposed or approved relay, and an open one that hasn't started is "ready" just when its proposal is complete. Everyone who has offered has a row with their own offers, and only the reader's is marked as theirs.
- If someone's open shift shares a minute with an approved leg of theirs, both shifts warn of it under their name until it's over. They warn of no other minute that's to come.
- The code that reads an owner's private reason gives it only to them or a manager. For anyone else, the board and a shift's details are the same with or without it, and so are their refusals. That no other route gives it away is only tested.
- Each line of a timesheet is an approved leg at its true length, and a worker gets only their own. That a month has just its own legs, each once, is only tested.

### Where the proofs stop
- They end at the server's replies, so they don't cover the page or the emails.
- For a cut or a reopened leg, finding who the leavers are is only tested.
- They trust Stet's own store and sign-in, and don't rule out a panic.
- They follow a board from its empty start. If another release saved the data, the server checks it at startup for broken relays, double bookings and offers that touch.

A few rules are checked on every call instead. An offer lies within its shift and isn't from its owner, a post keeps to the limit of 1,000 shifts for one person, and a new job or name is on one line. So is each paragraph of an email about a shift.

## What's only tested
`stet test --thorough --scripts` tests the rest.

- **Everyday use.** Drawn steps by four people are compared, minute by minute, with a plain model, before the shifts start and while they're under way. That tests that valid changes are accepted. Other tests cover which offer wins a tie, and that nobody posts two shifts that overlap, or one that's over a year ahead. One follows the example above, through the page.
- **Accounts.** Tests cover which accounts count as managers, who gives roles and who sees email addresses. They check that people with the same name are told apart, and that only the reader is shown as plain "You".
- **Pages.** Tests read back what the screens show, including the timeline and the totals. They check that the Approve button sends the relay on the screen, that a turn-down sends the hours in its dialog, and that a move is confirmed with the hours that it gives.
- **Parts.** Tests cover finding a shift's parts, how each stands in their list, and the hours that were first posted. They check that pages and refusals don't call a part the shift, and that a withdrawal which crosses a split says so and names the helper's approved hours.
- **Emails.** Tests cover who is emailed, how often and in what words. On drawn parts, they check that an email about a decision gives its reader's hours in every part that hasn't ended. They also check that it's tried again for three days, whatever code the mail relay refuses it with.
- **Clock times.** Tests turn clock times into minutes and back, including on overnight shifts and the nights when the clocks change. The compiler keeps the page from using the browser's own time zones.
- **Races and faults.** Simulations have people act at once, lose replies and crash the server. They try a sample of the possible orders and faults.
- **Size.** A script gives the built server 300 shifts with 8 offers each. It adds a year of one person's twice-daily shifts, and as many as another can post, some of which clash with their cover. It then splits a 24-hour shift into 1,440 parts, crosses that split with a withdrawal, and moves a handover in a relay of 720 legs.

## Reading the code
NOTES.md has the rules that aren't here. The server is in src/, the page in site/, and what both use in share/.

- **What's saved** is in src/state.stet. src/rules.stet and src/split_rules.stet say how that may change, src/valid_state.stet what's always true of it, and src/access.stet who may do what.
- **A relay** is built by share/relay.stet, and src/cover.stet fits it around people's other shifts. src/clashes.stet finds who is due in two places.
- **A manager's decisions** are in src/approvals.stet, which calls on src/cuts.stet, src/splits.stet and src/handovers.stet. src/posted_shift.stet finds a shift's parts, and src/leavers.stet takes a leaver off the board.
- **An email** is queued and sent by src/notices.stet. src/outlook.stet works out its reader's hours, and src/letters.stet has its words. src/knock_on.stet finds what one shift's change does to others, and src/readiness.stet says who hears that a shift is ready.
- **The page** starts at site/src/app.stet.
- **Tests** are in the .tests files, and their shared helpers are in src/scenes/. Files that end in _proofs.stet are only for the prover.

The page uses Stet's look, data table, tabs, menus, dialogs, toasts, tooltips, combobox and range slider. The timeline is drawn by hand, since there's no part for one.

While you edit, add `--watch` to `stet run`, and open http://127.0.0.1:8081. The links in its emails still say 8080, so change that to 8081 before you open one.

## Putting it online
The time zones' rules are built into the server. If yours change, build it again with a newer Stet, and check the shifts that are already posted for after the change, since their hours on the clock will move.

Once a shift has been cut, a release from before there were cuts won't start on the data, so take a backup before you upgrade from one. A release from before splits or moved handovers does start on the data, but may not read the emails that are still waiting to be sent.

For a hosting service, run `stet release --verify --target x86_64-linux-gnu` and then `stet deploy docker`, which adds a Dockerfile and out/backup. Ship everything in out/, and give it these settings. `stet doc DEPLOY BACKUPS` has the rest.
- HOST=0.0.0.0 serves other machines, and PORT is 8080 by default. HOSTS lists the names that people call it by, separated by commas, such as notes.example.com or a router's nas.lan or nas.fritz.box. The server refuses any other, apart from an address or a local name such as localhost.
- STET_BEHIND_PROXY=https says that a proxy in front of it handles TLS. With no proxy, as on a local network, set it to `none`. Passwords and cookies then travel unencrypted.
- DATA is the folder that it saves in, which has to be on a disk that lasts. After the first start, set DATA_THERE=1, so that it won't start empty if that disk is missing. Back it up with `out/backup --from FOLDER --to NEW_FOLDER`, and never with cp.
- ADMIN_EMAIL and ADMIN_PASSWORD add an admin. Use an address that's yours, since its mail can reset the password. If no admin can sign in, a new address adds another.
- SMTP is the mail relay's HOST:PORT, and SMTP_LOGIN is user:password@HOST if it needs a login. MAIL_FROM is the sender's address, and SITE_URL is where a mail's links lead.

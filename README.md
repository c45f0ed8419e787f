# Cover My Shift in Pieces

A shift board for one workplace. A worker posts a shift that they can't make, and coworkers offer whichever hours they can take. The app draws the offers on a timeline, marks the gaps, and proposes the relay with the fewest handovers. Each helper sees the hours that they would actually work, and is emailed when a manager approves. A monthly timesheet lists who covered what.

    ADMIN_EMAIL=you@example.com ADMIN_PASSWORD=a-long-password stet run --watch

Open http://127.0.0.1:8081, sign in as that admin, and choose the workplace's time zone. Then invite your team under People, or let them in there once they've joined. `stet run` prints each email instead of sending it, and needs Node 22.15 or later. Admins make managers, and can demote or disable each other.

## What's proved
`stet prove --thorough` shows that no change that the server makes can break these, if Stet's own store works as it says.

- An approved relay covers every minute of its shift exactly once, and gives each helper only minutes that they're still offering.
- Nobody is in two approved relays at the same time.
- Only a manager approves a relay or undoes one.
- Nobody posts a shift or offers hours in someone else's name. Only that person or a manager can take either away.
- A shift's owner and hours never change, and nothing about it changes once it has started.

It also shows these.

- If the offers allow any relay at all, the proposal is one, and no other has fewer handovers. Preparing those offers is only tested: joining a person's own, and cutting out the hours when they're busy.
- The one function that can read a private reason gives it only to its writer or a manager.

## What's only tested
`stet test --thorough --scripts` tests the rest.

- That a relay which is ready can be approved, and that it's the one the manager was shown.
- Which accounts count as managers, and who can see the board, the timesheet and email addresses.
- All that the screens show, including the timeline, the gaps and the totals, and the words of refusals and emails.
- Time zones, overnight shifts and the nights when the clocks change.
- Stale screens, people acting at once, lost replies and crashes.
- A board of 300 shifts with 8 offers each, on the built server.

That an offer lies within its shift, and isn't from its owner, is checked whenever a shift is saved.

## Reading the code
NOTES.md has the rules, and the open questions. share/relay.stet builds a relay. src/state.stet has what's saved, src/rules.stet how that may change, and src/access.stet who may do what. The page starts at site/src/app.stet.

The page uses Stet's look, data table, tabs, menus, dialogs, toasts, tooltips, combobox and range slider. The timeline is drawn by hand, since there's no part for one.

## Putting it online
For a hosting service, run `stet release --verify --target x86_64-linux-gnu` and then `stet deploy docker`, which adds a Dockerfile and out/backup. Ship everything in out/, and give it these settings. `stet doc DEPLOY BACKUPS` has the rest.
- HOST=0.0.0.0 serves other machines, and PORT is 8080 by default. HOSTS lists the names that people call it by, separated by commas, such as notes.example.com or a router's nas.lan or nas.fritz.box. The server refuses any other, apart from an address or a local name such as localhost.
- STET_BEHIND_PROXY=https says that a proxy in front of it handles TLS. With no proxy, as on a local network, set it to `none`. Passwords and cookies then travel unencrypted.
- DATA is the folder that it saves in, which has to be on a disk that lasts. After the first start, set DATA_THERE=1, so that it won't start empty if that disk is missing. Back it up with `out/backup --from FOLDER --to NEW_FOLDER`, and never with cp.
- ADMIN_EMAIL and ADMIN_PASSWORD add an admin. Use an address that's yours, since its mail can reset the password. If no admin can sign in, a new address adds another.
- SMTP is the mail relay's HOST:PORT, and SMTP_LOGIN is user:password@HOST if it needs a login. MAIL_FROM is the sender's address, and SITE_URL is where a mail's links lead.

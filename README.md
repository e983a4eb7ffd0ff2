# Whose Turn Is It

A design studio's project page, with a two-sided clock. The studio promises a project in a number of working days, and posts a request whenever it needs something. Both sides see the same strip of days, colored by who was holding things up, and the delivery date that follows from it. They're mailed when it's their turn, can attach files, and can print a statement of every day that was held up.

A day goes to a side that held things up for more than half of it. Each of the client's days moves delivery by one working day, and the studio's move nothing. NOTES.md has the rest of the rules.

## Starting it
    ADMIN_EMAIL=you@example.com ADMIN_PASSWORD=… stet run --watch

Sign in at http://127.0.0.1:8081 with those details, start a project, and add your client to it. Invite your colleagues under People. With no mail settings, invitations and other mail are printed in the terminal. Any admin can demote or disable another.

`stet prove --thorough` and `stet test --thorough --scripts` check it. The tests need Node 22.15 or later, and Chromium.

## What's proved, and what's tested
Proved for every mutation, and also checked on every write:
- A step in a request has the server's time and the caller's account, so nothing is backdated or forged. No step is edited or removed.
- Only a client on the project answers, and only the studio takes the other steps. A closed request stays closed, and reopening takes a reason.
- Only the studio changes a project, its people or the days off.
- A project's promise never changes. A delivery isn't backdated or undone, no step follows it, and a project that has requests isn't deleted.

Proved of single functions:
- A project's saved details and requests are opened only for the studio and for the clients on it. That other clients learn nothing in any other way, as from a list or a refusal, is only tested.
- A minute counts once for a side, however many waits cover it, and a day is theirs just when over four hours of it count.
- The client's clock only starts at a step that left work stopped for them.
- Each side's total is the number of its days on the strip. The due date gives the studio its promised working days, and exactly one more for each of the client's.

Only tested:
- How those functions are put together, when each wait ends, which dates are on the strip, and when each day opens in the project's time zone. Generated histories are compared with a plain model, and check that nothing changes a day after it has closed.
- The warning of when delivery will next move, and how late the studio is.
- That a project with requests keeps someone from the client, which is also checked on every write.
- That a fair call succeeds and saves what was sent, and what happens after a race, a lost reply or a crash.
- Mail, files and all that the page shows. A page test can't load an attached picture, so only its download is tested, and not its preview.

The proofs take the word of Stet's store for what it saves.

## Finding your way
- share/turns.stet says how a request passes between the sides. src/request, clock, promise and timeline.stet turn those steps into days and a date.
- src/state.stet and rules.stet have the saved data and its rules, and src/access.stet says who may see what. Most other files in src/ are what the page calls.
- site/src/app.stet starts the page. Its tests are src/*_page.tests.

The page uses Stet's look, data_table, dialog, menus, tabs, toasts, tooltips, combobox and icons. Of uploads it uses the drop zone and the button, but not the queue, since files have to be saved in the same step as their answer. A client's people aren't a MultiSelect, since a newcomer needs both a name and an address.

## Putting it online
Stet's pages are experimental, and `stet doc KNOWN.pages` lists their known bugs.

For a hosting service, run `stet release --verify --target x86_64-linux-gnu` and then `stet deploy docker`, which adds a Dockerfile and out/backup. Ship everything in out/, and give it these settings. `stet doc DEPLOY BACKUPS` has the rest.
- HOST=0.0.0.0 serves other machines, and PORT is 8080 by default. HOSTS lists the names that people call it by, separated by commas, such as notes.example.com or a router's nas.lan or nas.fritz.box. The server refuses any other, apart from an address or a local name such as localhost.
- STET_BEHIND_PROXY=https says that a proxy in front of it handles TLS. With no proxy, as on a local network, set it to `none`. Passwords and cookies then travel unencrypted.
- DATA is the folder that it saves in, which has to be on a disk that lasts. After the first start, set DATA_THERE=1, so that it won't start empty if that disk is missing. Back it up with `out/backup --from FOLDER --to NEW_FOLDER`, and never with cp. Attached files are kept there too, with no quota.
- ADMIN_EMAIL and ADMIN_PASSWORD add an admin. Use an address that's yours, since its mail can reset the password. If no admin can sign in, a new address adds another.
- SMTP is the mail relay's HOST:PORT, and SMTP_LOGIN is user:password@HOST if it needs a login. MAIL_FROM is the sender's address, and SITE_URL is where a mail's links lead.

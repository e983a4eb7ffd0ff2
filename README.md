# Whose Turn Is It

This web app shows a design studio and its client who a project is waiting on, and what that does to delivery.

The studio promises the project in a number of working days, and posts a request whenever it needs something. A request is *blocking* if work has stopped for it. The client's clock runs until they answer a blocking request, and the studio's runs while any answer is unread. A day goes to a side that held things up for more than half of it. Each of the client's days moves delivery by one working day, and the studio's move nothing.

Both sides see the same days and the same delivery date, are mailed when it's their turn, and can print a statement. The studio can give a request a *date*, on which work stops at 9:00 unless the client has answered. It can also propose more working days or new days off, which count if the client agrees. NOTES.md has the rest of the rules.

## Try it
With Stet installed, start the server from this folder. It saves in data/, and prints each mail in the terminal instead of sending it.

    ADMIN_EMAIL=sam@example.com ADMIN_PASSWORD=try-it-out-locally stet run

1. **Start a project.** Once the terminal says `ready 8080`, open http://127.0.0.1:8080, and sign in as `sam@example.com` with `try-it-out-locally`. Choose "New project", and enter `Brand refresh`, the client `Fern Coffee` and `10` working days. After "Start project", you see the delivery date and two paused clocks.
2. **Invite the client.** Choose "Add the client", enter `Cleo` and `cleo@example.com`, and choose "Add to project" and then "Close". The terminal prints her invitation.
3. **Accept as Cleo.** Copy the invitation's link, without its quotes, into a private window, so that Sam stays signed in. Set the password `cleo-tries-it-too`, choose "Sign in with it", and sign in as `cleo@example.com`. She sees Brand refresh, and would see no other client's project.
4. **Post a blocking request as Sam.** Choose "New request", enter `Logo files`, turn on "Work has stopped for this", and choose "Post request". Sam sees "Client's turn", with Fern Coffee "On the clock", and when delivery would move. Cleo is mailed, and sees "It's your turn on 1 request".
5. **Answer as Cleo.** Choose "Logo files", write `They are on our website.` and choose "Send answer". Her clock pauses and the studio's starts. She sees "Studio's turn", and Sam is mailed and sees "Your turn".
6. **Accept as Sam.** Choose "Accept answer". The request is closed, and both see "Nobody is holding things up." Each clock says 0 days, and delivery hasn't moved, since nobody waited for half a day.

Ctrl+C stops the server. To bring in colleagues, invite them under People.

## What's proved, and what's tested
What's proved holds for every input, and what's tested holds for the cases that were tried. `stet prove --thorough` checks the first, and `stet test --thorough --scripts` the second. The tests need Node 22.15 or later, and Chromium.

A *step* is an entry in the history of a request or a proposal, such as posting, answering or agreeing. A client *can sign in* once they've accepted their invitation, unless they're disabled.

### What's proved
**The record can't be rewritten.**
- Every step has the server's time, and its author's account and name, except that a date's step has no author. No step is edited or removed.
- No step is dated before the one that it follows. Apart from an answer, no step or delivery is dated before any step on its project.
- The original promise, a request's date and a proposal's terms never change. A closed request stays closed, and a delivery is final.
- A project isn't deleted once it has a request or a proposal, or from 24 hours after its first client was added.

**Each side takes only its own turn.**
- Only a client on the project answers, agrees or declines. Only the studio, or a date that it gave, takes the other steps or changes the project.
- Only an answer is accepted or reopened, and reopening takes a reason. Delivery waits for every request to close and every proposal to end.
- One proposal waits at a time, and it ends at most once, before its first day off begins.
- A request, an answer and each of the studio's decisions are saved as they were sent.

**The client has a fair chance to answer.**
- Their answer to an open request is taken, unless it's empty or too large, they've sent 50 in that turn, or the server's clock is behind that request.
- No step leaves their clock running unless one of them can sign in, and nor does taking someone off the project.
- A date stops work once at most, never early, and never after an answer, a stop by hand or a withdrawal. Unless the studio stops work by hand, a client who answers before the date is charged nothing for that request.

**The days and the due date follow the rules.**
- The figures that the server sends come from the original promise, the agreed proposals and all of the project's requests. The strip has each weekday once, and the totals agree with it.
- A working day is the client's exactly when work was stopped for them for over four hours of it, and the studio's exactly when an answer was unread for that long. A minute counts once, however many requests were open.
- The due date gives the studio its promised and agreed working days, and exactly one more for each of the client's. The days that are sent as added for the client, or by agreement, are those that NOTES.md gives.
- A step changes no earlier minute. Agreeing to a change alters no day so far, and never brings delivery earlier.

**Clients see only their own projects.**
- No overview, list, history, agreement's address or download that a client gets depends on a project that they aren't on. Nor does the reason for refusing them one of those, an answer or a decision.

### What's only tested
- Everything that the page shows, all mail, and attached files are only tested. The statement is tried at the widths of A4 and Letter, but not split into sheets, and a picture's preview isn't tried.
- So are which requests held a day up, and when delivery will next move. Generated histories in five time zones are compared with a slow, plain model.
- So are saving a new project or proposal as it was typed, and what happens after a race, a lost reply, a crash or an upgrade.
- Four jobs have proved code, but it's only tested that the server runs it when it should, on the right data. They are acting on a date at 9:00, checking a new date or proposal against its limits, resuming work when the last client is disabled, and looking up the address that agreed.
- It's only tested that a client can't learn who is on another project, or any address but those on their projects' agreements.
- Apart from answers and dates, it's only tested that what the rules allow goes through.
- That only clients are on a project is tested, and checked as each change is saved.

### Where the proofs stop
- They trust the server's clock, unless it's behind a project's latest step. They also trust Stet's store, its sign-in and its time zones.
- They're about accounts, and not people.
- The rules cover changes, and not rows that an older release saved.
- The proof of privacy covers just the calls in src/privacy.stet. It leaves out people's names and accounts, mail, timing and panics.

## Its limits
- Hours aren't added up across days. A stop of just over four hours gains the studio a whole day, which can make a late delivery "On time", and one from 13:00 to 13:00 gains it nothing.
- Whoever runs the server can set its clock back. They can then backdate a request as far as its project's latest step, get back within the 24 hours for deleting a project, or revive a proposal that lapsed after the latest step.
- A fast clock makes a request's date come early. A step that it dated holds up the studio, and any answer to that request, until that time comes, and the client can be charged meanwhile.
- A date stops work only while the server is running, so after an outage it counts from when the server is back. If no client can sign in then, it's spent without stopping work, and the history says so.
- A running clock goes on through an outage. It also goes on if the client's mail is refused or given up, which only the server's log shows.
- An address doesn't prove who used it. Staff can invite one of their own under the client's name, and answer or agree from it. An agreement shows that address, but an answer shows only the name.
- A turn has at most 50 messages, but there's no file quota, so a client can send 2.5 GB in each.
- A promise has from 1 to 1,000 working days, counting those agreed. It can only grow, and an agreed change can't be undone.
- Each overview carries all of its project's proposals, so hundreds of long ones slow the first screen.
- A clock that an older release started on an invitee runs until the studio resumes work or withdraws the request, or a client answers. The days that it has charged stay.

## Putting it online
Stet's pages are experimental, and `stet doc KNOWN.pages` lists their known bugs.

For a hosting service, run `stet release --verify --target x86_64-linux-gnu` and then `stet deploy docker`, which adds a Dockerfile and out/backup. Ship everything in out/, and give it these settings. `stet doc DEPLOY BACKUPS` has the rest.
- HOST=0.0.0.0 serves other machines, and PORT is 8080 by default. HOSTS lists the names that people call it by, separated by commas, such as notes.example.com or a router's nas.lan or nas.fritz.box. The server refuses any other, apart from an address or a local name such as localhost.
- STET_BEHIND_PROXY=https says that a proxy in front of it handles TLS. With no proxy, as on a local network, set it to `none`. Passwords and cookies then travel unencrypted.
- DATA is the folder that it saves in, which has to be on a disk that lasts. After the first start, set DATA_THERE=1, so that it won't start empty if that disk is missing. Back it up with `out/backup --from FOLDER --to NEW_FOLDER`, and never with cp. Attached files are kept there too, with no quota.
- ADMIN_EMAIL and ADMIN_PASSWORD add an admin. Use an address that's yours, since its mail can reset the password. Any admin can demote or disable another. If none can sign in, a new address adds one.
- SMTP is the mail relay's HOST:PORT, and SMTP_LOGIN is user:password@HOST if it needs a login. MAIL_FROM is the sender's address, and SITE_URL is where a mail's links lead.

An older release can't send the mail that this one has queued, so let that go out before you roll back.

## Finding your way
- share/turns.stet says how a request passes between the sides. In src/, request, clock, promise and timeline.stet turn those steps into days and a date.
- src/stamp.stet gives every step its author and time, and src/backdating.stet refuses one while the server's clock is behind.
- src/stop_dates.stet stops work when a request's date comes, and src/shut_out.stet resumes it when the last client is disabled.
- src/proposal.stet is a saved proposal, src/proposals.stet makes and ends one, and src/proposal_record.stet is what both sides are sent. src/agreements.stet adds the addresses that agreed.
- src/notices.stet queues and sends the mail about projects. Each kind is in turn_mail, stalled_clock_mail or proposal_mail.stet.
- src/state.stet and rules.stet have the saved data and its rules, and src/access.stet says who may see what. src/privacy.stet has only proofs. Most other files in src/ are what the page calls.
- site/src/app.stet starts the page, whose tests are src/*_page.tests. What tests share is in src/helpers/, apart from `play` in src/main.tests and the model in src/plain_model.tests.

The page uses Stet's look, data_table, dialog, menus, tabs, toasts, tooltips, combobox and icons. Of uploads it uses the drop zone and the button, but not the queue, since files have to be saved in the same step as their answer. A client's people aren't a MultiSelect, since a newcomer needs both a name and an address. Nor are a proposal's days off, since any date can be chosen, and a phone's own date picker does that better than typing.

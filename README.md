# Whose Turn Is It

A design studio's project page, with a two-sided clock. The studio promises a project in a number of working days, and posts a request whenever it needs something. Both sides see the same strip of days, colored by who was holding things up, and the delivery date that follows from it. They're mailed when it's their turn, can attach files, and can print a statement of every day that was held up.

A day goes to a side that held things up for more than half of it. Each of the client's days moves delivery by one working day, and the studio's move nothing. The studio can propose more working days or new days off, under Manage, and the promise changes if the client agrees. A request that work goes on for can have a date, and work stops by itself at 9:00 that day unless the client has answered. NOTES.md has the rest of the rules.

## Its limits
- Hours aren't added up across days. A stop of just over four hours gains the studio a whole day, which can make a delivery that's a day late "On time", and one from 13:00 to 13:00 gains it nothing.
- The server's clock is trusted. Whoever runs the server can set it back, and so backdate a request as far as its project's latest step, or get back within the 24 hours for deleting a project. A step that was dated by a fast clock holds up the studio, and any answer to that request, until that time comes, and the client can be charged meanwhile.
- A date stops work only while the server is running. After an outage it counts from when the server is back, and if no client can sign in when it comes, it's spent without stopping work. The history says so, but the studio isn't mailed.
- A turn has at most 50 messages, but there's no file quota, so a client can send 2.5 GB in each.
- A promise can only grow, to 1,000 working days, and an agreed change can't be undone. A day that has begun can't be made a day off.
- Lapsing isn't saved. If the server's clock is set back before anyone has taken a later step, a lapsed proposal waits again.
- Each overview carries all of its project's proposals, so hundreds of long ones slow the first screen.
- A clock that an older release started on an invitee runs until the studio resumes work, and the days that it has charged stay.

## Starting it
    ADMIN_EMAIL=you@example.com ADMIN_PASSWORD=… stet run --watch

Sign in at http://127.0.0.1:8081 with those details, start a project, and add your client to it. Invite your colleagues under People. With no mail settings, invitations and other mail are printed in the terminal. Any admin can demote or disable another.

`stet prove --thorough` and `stet test --thorough --scripts` check it. The tests need Node 22.15 or later, and Chromium.

## What's proved, and what's tested
Proved for every mutation and for the step that a date takes, and also checked on every write:
- A step in a request or a proposal has the server's time, the caller's account and the name that they had then. A date's step has no caller, and so no account. No step is edited or removed.
- No step is dated before the one that it follows, even if the server's clock is set back. The studio's steps, a proposal's steps and a delivery aren't dated before the latest step in any of the project's requests or proposals.
- Only a client on the project answers, agrees or declines, and only the studio, or a date that it gave, takes the other steps. Only an answer is accepted or reopened, reopening takes a reason, and a closed request stays closed.
- A request's date never changes, and isn't given to one that's blocking. It acts only once its time has come, and only as the first step after the posting. So it stops work once at most, and never after an answer, a stop by hand or a withdrawal.
- A client sends at most 50 messages in one turn of a request.
- Only the studio changes a project's saved details, its people or the studio's days off.
- A project's original promise never changes. A delivery has the server's time, waits for every request to close and every proposal to end, and is never undone or followed by a step. A project that has requests or proposals isn't deleted.
- A proposal's terms and reason never change, and it's never removed. It's agreed, declined or withdrawn at most once, and only before its first day off begins. None is made while another waits.
- A project isn't deleted from 24 hours after its first client was added. That time is the server's, and stays the same whoever comes or goes. An older release's project that has a client counts as past it.
- Nobody is taken off a project if that would leave its requests with no client, or an open one with no enabled client. Without an enabled client, no request is posted or reopened.
- No step leaves the client's clock running unless one of their people can sign in, which means that they've accepted their invitation and aren't disabled. Nor does taking someone off, and the last who can sign in stays while an open request is blocking.

Proved of the figures that are sent, for one project and in both lists:
- They come from the original promise, the proposals that were agreed and all of the project's saved requests, as of now or else as of delivery. Each agreed proposal adds exactly its days, once, and no other adds any. Each list has every project that the caller may see and that belongs on it, once.
- The strip has each weekday once, in order, from the start to the due date or today, whichever is later.
- Once it has passed, a minute counts against the client just if some request was waiting for them with work stopped, and against the studio just if some answer was unread. It counts once, however many requests there are. A step changes no minute before its own.
- A working day is a side's just when over four hours of it count against them. Days off and days to come count against nobody, and the totals and the days used agree with the strip.
- The due date gives the studio its promised and agreed working days, and exactly one more for each of the client's. So several blocking requests cost one day, and an unread answer costs none. The promised date goes by the original promise alone.
- A change whose days off are all still to come leaves today, every earlier day and the totals as they were, and doesn't bring the due date earlier.

Also proved:
- No overview, list, history or download that a client gets depends on a project that they aren't on, and nor does any refusal of those, or of answering, agreeing or declining.
- A project's saved details, requests and proposals are opened only for the studio, for the clients on it, and by the server to act on a date that has come.
- A client's answer to an open request is saved as it was sent, unless it's empty, they've already sent 50 in that turn, or the server's clock is behind that request.
- A request is saved as it was sent, with work stopped only if the studio said so. Each of the studio's decisions is saved as the step that they chose.
- A request's date is saved as 9:00 on the day that was sent, in the project's time zone. The check on it passes just those within the limits in NOTES.md. That it's given the agreed days off is only tested.
- When the server acts on a date that has come, the date is spent, and work stops just if a client can sign in. That succeeds unless its clock is behind the project. That the server does act at 9:00 is only tested.
- In a history that follows the rules above, and in which the studio never stopped work by hand, a request with a date counts against the client in no minute before its date's, and in none at all if they answered before it.
- Agreeing, declining and withdrawing end just the proposal that was named, in that way, and change nothing else about any project.
- The check on a proposal's terms passes just those that have a reason and are within the limits in NOTES.md. That it's given the current promise and date, and that what it passes is saved, are only tested.
- A request's history is sent with the name that was saved with each step, whatever its author is called now.
- The part of disabling that stops the client's clock resumes work for just the requests that are running it, on those of that person's projects where no client can sign in, unless the server's clock is behind the project.

Where the proofs stop:
- They trust the server's clock while it's later than a project's latest step.
- Nothing shows that whoever accepted an invitation is really the client. Staff can invite an address of their own.
- They trust Stet's store, its sign-in and its time zones. The rules cover changes, and not rows that an older release saved.
- The proof of privacy covers just the calls in src/privacy.stet. It leaves out people's names, mail, timing and panics.

Checked on every write, and tested, but not proved:
- Only clients are on a project. So nobody is made staff without being taken off theirs, by the rule above.

Only tested:
- A day's causes, when today is unsettled, and whether and when the next slip is due. Generated histories in five time zones, with days off, proposals, dates, restarts and delivery, are compared with src/plain_model.tests.
- How each proposal is shown, with its names, its lapse and the date that agreeing would give. Also that proposing needs a client who can sign in, that a client's fair decision succeeds, and which days off the form offers.
- That a date is acted on in its first minute, or else after an outage or once the clock has caught up, and that it's shown and mailed just until it's spent.
- Which requests an overview lists as open, the names in it, and the rest of what a history shows.
- That no route tells a client who is on another project, or anyone's address, and that the studio's routes refuse them.
- Who is marked as invited or disabled, when Delete is offered, and the names in mail.
- How an older release's projects and steps behave, on the store in src/old_data/.
- That the studio's fair calls succeed, and what happens after a race, a lost reply or a crash.
- That disabling a client is never refused and goes on to stop their clock, and that whoever gets a turn is mailed. src/turnover.tests has people come and go at random.
- Mail, files and all that the page shows. A page test can't load an attached picture, so only its download is tested, and not its preview.

## Finding your way
- share/turns.stet says how a request passes between the sides. src/request, clock, promise and timeline.stet turn those steps into days and a date.
- src/stop_dates.stet stops work when a request's date comes.
- src/proposal.stet is a saved proposal, src/proposals.stet makes and ends one, and src/proposal_record.stet is what both sides are sent.
- src/state.stet and rules.stet have the saved data and its rules, and src/access.stet says who may see what. src/privacy.stet has only proofs. Most other files in src/ are what the page calls.
- site/src/app.stet starts the page. Its tests are src/*_page.tests.

The page uses Stet's look, data_table, dialog, menus, tabs, toasts, tooltips, combobox and icons. Of uploads it uses the drop zone and the button, but not the queue, since files have to be saved in the same step as their answer. A client's people aren't a MultiSelect, since a newcomer needs both a name and an address. Nor are a proposal's days off, since any date can be chosen, and a phone's own date picker does that better than typing.

## Putting it online
Stet's pages are experimental, and `stet doc KNOWN.pages` lists their known bugs.

For a hosting service, run `stet release --verify --target x86_64-linux-gnu` and then `stet deploy docker`, which adds a Dockerfile and out/backup. Ship everything in out/, and give it these settings. `stet doc DEPLOY BACKUPS` has the rest.
- HOST=0.0.0.0 serves other machines, and PORT is 8080 by default. HOSTS lists the names that people call it by, separated by commas, such as notes.example.com or a router's nas.lan or nas.fritz.box. The server refuses any other, apart from an address or a local name such as localhost.
- STET_BEHIND_PROXY=https says that a proxy in front of it handles TLS. With no proxy, as on a local network, set it to `none`. Passwords and cookies then travel unencrypted.
- DATA is the folder that it saves in, which has to be on a disk that lasts. After the first start, set DATA_THERE=1, so that it won't start empty if that disk is missing. Back it up with `out/backup --from FOLDER --to NEW_FOLDER`, and never with cp. Attached files are kept there too, with no quota, and a client can send 2.5 GB of them in each turn of a request.
- ADMIN_EMAIL and ADMIN_PASSWORD add an admin. Use an address that's yours, since its mail can reset the password. If no admin can sign in, a new address adds another.
- SMTP is the mail relay's HOST:PORT, and SMTP_LOGIN is user:password@HOST if it needs a login. MAIL_FROM is the sender's address, and SITE_URL is where a mail's links lead.

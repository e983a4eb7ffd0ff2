# Whose Turn Is It

A design studio's project page, with a two-sided clock. The studio promises a project in a number of working days, and posts a request whenever it needs something. Both sides see the same strip of days, colored by who was holding things up, and the delivery date that follows from it. They're mailed when it's their turn, can attach files, and can print a statement of every day that was held up.

A day goes to a side that held things up for more than half of it. Each of the client's days moves delivery by one working day, and the studio's move nothing. The studio can propose more working days or new days off, under Manage, and the promise changes if the client agrees. A request that work goes on for can have a date, and work stops by itself at 9:00 that day unless the client has answered. NOTES.md has the rest of the rules.

## Its limits
- Hours aren't added up across days. A stop of just over four hours gains the studio a whole day, which can make a delivery that's a day late "On time", and one from 13:00 to 13:00 gains it nothing.
- The server's clock is trusted. Whoever runs the server can set it back, and so backdate a request as far as its project's latest step, or get back within the 24 hours for deleting a project. A fast clock makes a request's date come early. A step that was dated by a fast clock holds up the studio, and any answer to that request, until that time comes, and the client can be charged meanwhile.
- A date stops work only while the server is running. After an outage it counts from when the server is back, and if no client can sign in when it comes, it's spent without stopping work. The history says so, and the studio is mailed.
- A clock that's running goes on through an outage, though the client can't answer then.
- It also goes on if the client's mail is refused or given up, which only the server's log shows.
- An agreement is shown with the email address of the account that made it, but an address doesn't prove who used it. Staff can invite one of their own, under the client's name, and answer or agree from it. An answer shows only the name.
- A turn has at most 50 messages, but there's no file quota, so a client can send 2.5 GB in each.
- A promise can only grow, to 1,000 working days, and an agreed change can't be undone. A day that has begun can't be made a day off.
- Lapsing isn't saved. If the server's clock is set back before anyone has taken a later step, a lapsed proposal waits again.
- Each overview carries all of its project's proposals, so hundreds of long ones slow the first screen.
- A clock that an older release started on an invitee runs until the studio resumes work, and the days that it has charged stay.

## Starting it
    ADMIN_EMAIL=you@example.com ADMIN_PASSWORD=… stet run --watch

Sign in at http://127.0.0.1:8081 with those details, start a project, and add your client to it. Invite your colleagues under People. With no mail settings, invitations and other mail are printed in the terminal. Any admin can demote or disable another.

`stet prove --thorough` and `stet test --thorough --scripts` check it. The tests need Node 22.15 or later, and Chromium.

## What's proved, and what's tested
A *step* is an entry in the history of a request or a proposal, such as posting, answering or agreeing. A request's *date* is the day on which work stops for it. A client *can sign in* once they've accepted their invitation, unless they're disabled.

Proved of every change to the saved data, and also checked as each is saved:
- A step has the server's time, its author's account and the name that they had then. The step that a date takes has no author. No step is edited or removed.
- No step is dated before the one that it follows, even if the server's clock is set back. Apart from an answer, no step or delivery is dated before one that's already on its project.
- Only a client's account that's on the project answers, agrees or declines. Only the studio, or a date that it gave, takes the other steps.
- Only an answer is accepted or reopened, reopening takes a reason, and a closed request stays closed.
- A request's date never changes, and isn't given to one that's blocking. It stops work once at most, never before the server's clock reaches it, and never after an answer, a stop by hand or a withdrawal.
- A client sends at most 50 messages in one turn of a request.
- Only the studio changes a project's details, its people or the studio's days off. A project's original promise never changes.
- A delivery has the server's time, waits for every request to close and every proposal to end, and is never undone or followed by a step.
- A proposal's terms and reason never change, and it's never removed. It's agreed, declined or withdrawn at most once, and only before its first day off begins. None is made while another waits.
- A project isn't deleted once it has a request or a proposal, or from 24 hours after its first client was added, whoever has come or gone since. An older release's project that has a client counts as past that time.
- Nobody is taken off a project if that would leave its requests with no client, or an open one with no enabled client. Without an enabled client, no request is posted or reopened.
- No step leaves the client's clock running unless one of their people can sign in. Nor does taking someone off, and the last who can sign in isn't taken off while an open request is blocking.

Proved of the figures that the server sends, for one project and in the lists of projects. How the page draws them is only tested:
- They come from the saved promise, the agreed proposals and all of the project's requests, as of now or else as of delivery. Each agreed proposal adds exactly its days, once, and no other adds any.
- The lists of projects under way and delivered each have just the ones that belong there and that the reader may see, once.
- The strip has each weekday once, in order, from the start to the due date or today, whichever is later.
- A minute that has passed counts against the client exactly when a request was waiting for them with work stopped, and against the studio exactly when an answer was unread. It counts once, however many requests there are. A step changes no minute before its own.
- A working day is a side's exactly when over four hours of it count against them. Days off and days to come count against nobody, and the totals and the days used agree with the strip.
- The due date gives the studio its promised and agreed working days, and exactly one more for each of the client's. So several blocking requests cost one day, and an unread answer costs none. The promised date goes by the original promise alone.
- The days that are added for the client are the last working days up to the due date, exactly as many as they have, so none is a day off. Every other weekday after the promised date, up to the due date, is added by agreement, unless the project started with it off.
- Agreeing to a change leaves who held up today and every earlier day, and the totals, as they were, and doesn't bring the due date earlier.

Proved about privacy:
- No overview, list, history, address or download that a client gets depends on a project that they aren't on. Nor does the reason for refusing them one of those, or for refusing an answer or a decision.
- Each agreement comes with the address of the account that agreed, and no other proposal has one. They're given to just the studio and that project's clients. What's proved is the code that looks them up. That it's given the saved data and accounts, and that an account which has agreed is never removed, are only tested.
- A project's details, requests and proposals are opened only for the studio and the clients on it, or by the server to check its rules and act on a date.

Proved of what each action does:
- A client's answer to an open request is saved as it was sent, unless it's empty or too large, they've already sent 50 in that turn, or the server's clock is behind that request.
- A request is saved as it was sent, with work stopped only if the studio said so. Its date is saved as 9:00 that day, in the project's time zone. Each of the studio's decisions is saved as the step that they chose.
- When the server acts on a date, work stops if a client can sign in, and otherwise goes on. Either way the date is used up. It can act unless its clock is behind the project's latest step. That it does act at 9:00 is only tested.
- Unless the studio stops work by hand, a request with a date costs the client no time before that date, and none at all if they answered before it.
- Agreeing, declining and withdrawing end just the proposal that was named, in that way, and change nothing else about any project.
- The checks on a request's date and on a proposal's terms pass exactly those within the limits in NOTES.md. It's only tested that posting and proposing use these checks, with today's date and all that's been agreed, and that a proposal is then saved as it was sent.
- A request's history has the name that was saved with each step, whatever its author is called now.
- Disabling a project's last client who can sign in resumes work for just the requests that are running their clock, unless the server's clock is behind the project. What's proved is the code that finds and resumes them. That disabling runs it is only tested.

Where the proofs stop:
- They trust the server's clock, unless it's behind a project's latest step. So a fast clock can stop work early, and get an answer refused that was in time.
- They're about accounts, and not people.
- They trust Stet's store, its sign-in and its time zones. The rules cover changes, and not rows that an older release saved.
- The proof of privacy covers just the calls in src/privacy.stet. It leaves out people's names and accounts, mail, timing and panics.

Checked as each change is saved, and tested, but not proved:
- Only clients are on a project, so someone who is made staff has to come off all of theirs.

Only tested:
- That a new project is saved with the promise that was typed, and a copy of the studio's days off.
- Which requests held a day up, when today is "Not settled yet", and whether and when delivery will next move. Generated histories in five time zones, with days off, proposals, dates, restarts and delivery, are compared with src/plain_model.tests.
- How each proposal is shown, with its names, its lapse and the date that agreeing would give. Also that proposing needs a client who can sign in, and which days off the form offers.
- That a date is acted on in its first minute, or else after an outage or once the clock has caught up, and that it's shown and mailed only until it's used up.
- Which requests are listed as open, the names of a project's people, and the rest of what a history shows.
- That no route tells a client who is on another project, or any address other than those on their own projects' agreements, and that the studio's routes refuse them.
- Who is marked as invited or disabled, when Delete is offered, and the names in mail.
- How an older release's projects and steps behave, on the store in src/old_data/.
- That whatever the rules allow goes through, apart from the answers and dates above, and what happens after a race, a lost reply or a crash.
- That disabling a client is never refused, that whoever gets a turn is mailed, and that the studio is mailed when disabling or a missed date leaves the client's clock stopped. src/turnover.tests has people come and go at random.
- Mail, files and all that the page shows, including "On time" or "late", and the strip's marks and key. The statement is tested in its print layout at the widths of A4 and Letter, but not split into sheets. A page test can't load an attached picture, so only its download is tested, and not its preview.

## Finding your way
- share/turns.stet says how a request passes between the sides. src/request, clock, promise and timeline.stet turn those steps into days and a date.
- src/stop_dates.stet stops work when a request's date comes.
- src/proposal.stet is a saved proposal, src/proposals.stet makes and ends one, and src/proposal_record.stet is what both sides are sent. src/agreements.stet adds the addresses that agreed.
- src/state.stet and rules.stet have the saved data and its rules, and src/access.stet says who may see what. src/privacy.stet has only proofs. Most other files in src/ are what the page calls.
- site/src/app.stet starts the page. Its tests are src/*_page.tests.

The page uses Stet's look, data_table, dialog, menus, tabs, toasts, tooltips, combobox and icons. Of uploads it uses the drop zone and the button, but not the queue, since files have to be saved in the same step as their answer. A client's people aren't a MultiSelect, since a newcomer needs both a name and an address. Nor are a proposal's days off, since any date can be chosen, and a phone's own date picker does that better than typing.

## Putting it online
Stet's pages are experimental, and `stet doc KNOWN.pages` lists their known bugs.

For a hosting service, run `stet release --verify --target x86_64-linux-gnu` and then `stet deploy docker`, which adds a Dockerfile and out/backup. Ship everything in out/, and give it these settings. `stet doc DEPLOY BACKUPS` has the rest.
- HOST=0.0.0.0 serves other machines, and PORT is 8080 by default. HOSTS lists the names that people call it by, separated by commas, such as notes.example.com or a router's nas.lan or nas.fritz.box. The server refuses any other, apart from an address or a local name such as localhost.
- STET_BEHIND_PROXY=https says that a proxy in front of it handles TLS. With no proxy, as on a local network, set it to `none`. Passwords and cookies then travel unencrypted.
- DATA is the folder that it saves in, which has to be on a disk that lasts. After the first start, set DATA_THERE=1, so that it won't start empty if that disk is missing. Back it up with `out/backup --from FOLDER --to NEW_FOLDER`, and never with cp. Attached files are kept there too, with no quota, and a client can send 2.5 GB of them in each turn of a request.
- ADMIN_EMAIL and ADMIN_PASSWORD add an admin. Use an address that's yours, since its mail can reset the password. If no admin can sign in, a new address adds another.
- SMTP is the mail relay's HOST:PORT, and SMTP_LOGIN is user:password@HOST if it needs a login. MAIL_FROM is the sender's address, and SITE_URL is where a mail's links lead.

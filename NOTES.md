# Notes

## Rules that always hold
### Who may see and do what
- A visitor sees only the sign-in form. People join by invitation.
- A client sees only the projects that they've been added to, and can't tell that any other exists.
- Only a client on the project can answer its requests, and agree to or decline its proposals. The studio can't do that for them.
- The studio's staff see every project. Only they start and deliver projects, choose who is on them, post, accept, reopen and withdraw requests, say whether work has stopped or on what date it will, make and withdraw proposals, and list days off.
- Only clients are on a project. Someone who is made staff is taken off all of theirs, and isn't put back if they're made a client again.
- Nobody is taken off a project, or made staff, if that would leave an open request with no enabled client to answer it.
- A client *can sign in* if they've accepted their invitation and aren't disabled. While an open request is blocking, even one that's been answered, the last who can isn't taken off the project or made staff.
- An admin is staff who also gives out roles.
- The address shown with an agreement is that of the account that agreed, and only the studio and that project's clients see it. A client is shown no other address.

### The record
- Proposing, agreeing, declining and withdrawing a proposal are steps on the project, like those in a request.
- Nobody can backdate anything. Each step and a delivery carry the server's time.
- A request's steps are in order of time. The studio's steps, a proposal's steps and a delivery are also never dated before any step that's already on the project.
- Each step is saved under the account that took it, and with the name that its author had then. Nothing that anyone does later changes that name, in the history or in mail. The step that a request's date takes is under nobody's account or name, and is otherwise one of the studio's steps.
- What's been said stays said: a request, a proposal and their steps are never edited or removed.
- Only an answer can be accepted or reopened, and reopening takes a reason. An accepted or withdrawn request is closed for good.
- A project that has requests is never deleted, and always has someone from the client on it.
- A project that has had a proposal is never deleted.
- A project whose first client was added 24 hours ago or more is never deleted, even if they had only been invited, or have since been taken off. One that an older release saved with a client on it counts as past that time.
- Delivery comes after every request has closed and every proposal has ended. It's final, and stops both clocks.

### The promise
- The original promise stays on the record, and is what "Promised" shows everywhere. Its start and its time zone never change.
- A promise changes only when a client on that project agrees to a waiting proposal, by exactly its terms, once and for good.
- Agreeing never changes how today or any earlier day was counted, and never brings delivery earlier.
- A proposal ends just once. It's agreed, declined or withdrawn, or else it lapses when its earliest day off begins, at midnight in the project's time zone.
- A waiting proposal runs no clock, changes no figure and keeps nobody on the project. A project has at most one.
- A page that's out of date never agrees to a different proposal.

### The clock
- Work never stops for a client when none of their people can sign in: no blocking request is posted or reopened, and work isn't stopped for another. Taking people off never leaves their clock running with nobody to stop it.
- A day goes to a side that held more than half of 9:00 to 17:00, in the project's time zone. Hours aren't added up across days.
- A day is the client's if work had stopped for them for more than half of it.
- Delivery moves by one working day for each of the client's days, however many blocking requests were open.
- A request that work hasn't stopped for never moves delivery.
- A day is the studio's if an answer sat unread for more than half of it. An unread answer never moves delivery.
- An answer is unread until it's accepted or reopened, and counts even if work hadn't stopped for it.
- A day can be on both clocks, and it then still moves delivery.
- The strip marks exactly as many days as added for the client as the client has, and never a day off.
- Nothing that anyone does today changes an earlier day. Reopening a request, or saying that work has now stopped, counts from that minute on.

### A request's date
- A date never stops work early, and stops it once at most.
- A client who answers before the date comes is never charged because of it.
- A date is given only with a new request that work hasn't stopped for, and never changes. It changes no figure until it stops work.
- It's spent for good once it has come, the client has answered, or the studio has stopped work by hand or withdrawn the request. Reopening or resuming doesn't bring it back.

## Other rules
- Working days are Monday to Friday, apart from the project's days off. The first one on or after the start date is day 1.
- A promise is for 1 to 1,000 working days, and starts within a year of the day that it's made. Days before the start count against nobody.
- A time zone is found by any part of its name, and an underscore and a space find the same zones.
- A project takes a copy of the studio's days off when it's created, and gets more only by agreement.
- A proposal has a reason, and more working days, new days off or both. The project has to be undelivered, and have a client who can sign in. A refusal says why, and keeps what was typed.
- The promised days, with all that's agreed and proposed, total 1,000 at most. More days count on from the due date, even if that has passed.
- A proposal has up to 30 days off, each different. Each is one of the project's working days, so not before its start, and is from tomorrow to 366 days ahead in its time zone. The form offers the studio's listed days off that qualify.
- An agreed day off may fall after delivery is due. It then moves nothing, but is still counted among the agreed days off.
- Both sides see every proposal and how it ended. While one waits, they see the delivery date that agreeing now would give, and it's on the client's first screen as their turn.
- Wherever the page or the statement says who agreed, it gives that account's email address beside the name, to both sides. That's so for every agreement, however old, and whether or not they've since left.
- Agreeing and declining take an optional note, and agreeing asks first. A reason or a note has up to 5,000 characters, like any message.
- The Delivery card and the list of delivered projects show the agreed extra days and days off apart from the client's days.
- On the strip, the last working days up to the due date are "Added for the client's days". Every other day after the promised date, up to the due date, is "Added by agreement", in neither side's color, except that a day off which the project started with has neither mark. The key has each of these two entries only while some day has that mark.
- Today counts against a side from the minute that they pass half of it.
- The client's days move delivery even once it's overdue, so they don't count toward the studio's lateness.
- The client can add to an answer until it's accepted, up to 50 messages in one turn. The studio can't accept or reopen without having been shown the addition.
- The studio can withdraw a request, stop work for it or resume only while it's the client's turn. A reopened request is blocking if it was before.
- "Work stops on" is one of the project's working days, so not before its start or an agreed day off, and is from tomorrow to 366 days ahead in its time zone. A refusal says why, and keeps what was typed.
- Until a date is spent, it's shown on the request, on the client's first screen and in mail about that request. Mail gives it in the project's time zone.
- At 9:00 on its date, in the project's time zone, work stops as it does by hand, and the history says that it stopped by its date. That's so even if the day has since become a day off, or whoever asked has left.
- If the server is down when a date comes, or its clock is behind the project's latest step, work stops as soon as it can, and counts from then. If no client can sign in then, it doesn't stop, and the history says so.
- Disabling a client is never refused. If that leaves nobody on a project who can sign in, each request that's running their clock gets a step that resumes work and says why. Enabling a client restarts no clock, and accepting an invitation starts none.
- When disabling resumes work, or a date finds no client who can sign in, the staff whom an answer to that request would then be mailed to get one mail for it. That includes whoever did the disabling, since the step is theirs. It names the project and the request, links to it, and says that the client's clock isn't running, why, and that "Stop work" starts it once one of them can sign in. "Resume work" by hand mails nobody.
- A clock that an older release left running on an invitee runs until the studio resumes work or withdraws the request, or someone accepts and answers. Meanwhile nobody can be taken off that project unless a client who can sign in is left.
- A request that isn't blocking can be posted or reopened while the project has an enabled client, even one who has only been invited.
- The server's clock is trusted. While it's behind a project's latest step, the studio's steps, agreeing, declining and delivery are refused, and disabling a client adds no step, so their clock runs until the studio resumes work. An answer is refused only while the clock is behind its own request, and the client can be charged meanwhile. A proposal that had lapsed by the project's latest step or its delivery stays lapsed.
- A project can be deleted only while it has had no request or proposal, hasn't been delivered, and didn't get its first client 24 hours ago or more. Delete is offered only then.
- A request or an answer can have up to five files of 10 MB each, and there's no quota. An answer needs words or a file.
- The client's people are mailed when a request is posted or reopened, or work stops for it. One who is added or enabled later is mailed each request that's waiting for them. An answer is mailed to the staff who have taken a step in that request, or to all of the staff if none of those is left.
- The client's people are mailed a proposal's terms and reason, as is one who is added or enabled while it waits. Agreeing or declining mails the proposer, or all of the staff if the proposer has been disabled or made a client. Withdrawing and lapsing mail nobody.
- "Client's people" marks who is "Invited" and who is "Disabled". Only the studio is sent that.
- A step that an older release saved shows its author's current name. So does every list of people, and names needn't be unique.
- Adding a client again before they've accepted sends a new invitation, and ends the old link.
- Escape, or a click beside the dialog for a new request or proposal, asks before it discards anything. Files that haven't been sent are dropped on leaving the project's page.
- The statement lists each agreed change with its terms, its reason, who proposed it, who agreed, and when. Every date on it has its year. Both of its tables show every column and all of their text, on a desktop's screen and printed upright on A4 or Letter, however long a reason, title, name or address is.
- Times are shown in the reader's time zone, and dates on the strip are the project's.

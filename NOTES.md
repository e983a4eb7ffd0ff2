# Notes
README.md says what a *step*, a request's *date* and *can sign in* mean, and lists the app's limits.

## Rules that always hold
### Who may see and do what
- People join only by invitation, and a visitor sees no project.
- A client sees only the projects that they've been added to, and can't tell that any other exists. Staff see every project.
- Only a client on the project answers its requests, and agrees to or declines its proposals. Everything else on a project, and the studio's days off, are for staff alone, and only an admin gives out roles.
- Only clients are on a project. Someone who is made staff is taken off all of theirs, and isn't put back if they're made a client again.
- Nobody is taken off a project, or made staff, if that would leave its requests with no client, or an open one with no enabled client. While an open request is blocking, even one that's been answered, the last client who can sign in stays.
- Wherever the page or the statement says who agreed, it gives the email address of the account that did, even if they've since left. Only the studio and that project's clients see it, and a client is shown no other address.

### The record
- Nothing is backdated. Each step and a delivery carry the server's time, and are refused while that's behind the project's latest step. An answer has to follow only its own request. Disabling a client then adds no step, so their clock runs until the studio resumes work.
- Each step is saved under the account that took it, with the name that its author had then, and no later change of name alters the history or the mail. A date's step has no author, and is otherwise one of the studio's.
- A request, a proposal and their steps are never edited or removed.
- Only an answer can be accepted or reopened, and reopening takes a reason. An accepted or withdrawn request is closed for good.
- A project is never deleted once it has had a request or a proposal, or been delivered, or from 24 hours after its first client was added, even one who was only invited or has since been taken off. One that an older release saved with a client counts as past that time. Delete is offered only while it's allowed.
- Delivery comes after every request has closed and every proposal has ended. It's final, and stops both clocks.

### The promise
- The original promise, with its start and time zone, never changes, and is what "Promised" shows everywhere.
- The current promise changes only when a client agrees to the waiting proposal that they were shown, by exactly its terms, once and for good. That never changes how today or an earlier day was counted, and never brings delivery earlier.
- A project has at most one waiting proposal, which runs no clock, changes no figure and keeps nobody on the project.
- A proposal ends just once. It's agreed, declined or withdrawn, or else it lapses at the midnight when its earliest day off begins. One that had lapsed by the project's latest step or its delivery stays lapsed.

### The clock
- Work never stops for a client when none of their people can sign in, and nobody is taken off a project if that would leave the client's clock running with nobody to stop it.
- A working day goes to a side from the minute that they've held more than half of 9:00 to 17:00, in the project's time zone. The client holds it while work has stopped for them, and the studio while any answer has been neither accepted nor reopened. A day can go to both.
- Each of the client's days moves delivery by one working day, however many requests were open, and even if it's also the studio's or delivery is overdue. No other day moves it.
- Nothing that anyone does today changes an earlier day. Reopening a request, or stopping work, counts from that minute on.
- A date is given only with a new request that isn't blocking, and never changes. It changes no figure until it stops work, which it never does early, or twice.
- A date is spent for good once it has come, the client has answered, or the studio has stopped work by hand or withdrawn the request. So a client who answers before it is never charged because of it.

## Other rules
### Projects and people
- Working days are Monday to Friday, apart from the project's days off, which are a copy of the studio's when it was created. The first on or after the start is day 1, and earlier days count against nobody.
- A project starts within a year of the day that it's made. Its time zone is found by any part of the name, with underscores or with spaces.
- Disabling a client is never refused. If that leaves nobody on a project who can sign in, each request that's running their clock gets a step that resumes work and says why. Enabling a client, or accepting an invitation, starts no clock.
- "Client's people" marks who is "Invited" and who is "Disabled", for the studio alone. Adding an invitee again sends a new invitation, and ends the old link.
- Names needn't be unique. Lists of people, and steps that an older release saved, show the current name.

### Requests
- A request that isn't blocking can be posted or reopened while the project has an enabled client, even one who has only been invited.
- The studio can withdraw a request, stop work for it or resume only while it's the client's turn. A reopened request is blocking if it was before.
- The client can add to an answer until it's accepted, and the studio can't accept or reopen without having been shown the addition.
- A message, a reason or a note has up to 5,000 characters. A request or an answer can have up to five files of 10 MB each, and an answer needs words or a file.
- A request's date, or a proposed day off, is one of the current promise's working days, from tomorrow to 366 days ahead in the project's time zone.
- Until a date is spent, it's shown on the request, on the client's first screen and in mail. It stops work even if the day has since become a day off, or whoever asked has left, and the history says that it did. It waits while the server's clock is behind the project's latest step.

### Proposals
- A proposal has a reason, and more working days, up to 30 different days off, or both. It needs a client who can sign in. The form offers the studio's listed days off that qualify.
- More days count on from the due date, even if that has passed. An agreed day off that falls after it moves nothing, but is still counted among those agreed.
- Both sides see every proposal and how it ended. While one waits, they see the delivery date that agreeing now would give, and it's on the client's first screen as their turn. Agreeing and declining take an optional note, and agreeing asks first.

### Mail
- The client's people are mailed when a request is posted or reopened, when work stops for it, and the terms and reason of a proposal. One who is added or enabled later is mailed each request and proposal that's waiting for them.
- An answer is mailed to the staff who have taken a step in that request, and agreeing or declining to the proposer. If none of those is still staff who can sign in, all of the staff are mailed.
- When disabling resumes work, or a date finds no client who can sign in, the staff whom an answer would then go to get one mail for that request, including whoever did the disabling. It says why the client's clock isn't running, and that "Stop work" starts it once one of them can sign in. No other step mails anyone.

### The page
- The Delivery card and the list of delivered projects show the agreed extra days and days off apart from the client's days.
- On the strip, the last working days up to the due date, exactly as many as the client has, are "Added for the client's days". Every other day after the promised date, up to the due date, is "Added by agreement", in neither side's color, unless the project started with it off. The key has each entry only while some day has that mark.
- The statement lists each agreed change with its terms, its reason, who proposed it, who agreed, and when, and every date on it has its year. Its tables show all of their text, however long, on a desktop's screen and printed upright on A4 or Letter.
- A form that's refused says why, and keeps what was typed. Escape, or a click beside the dialog for a new request or proposal, asks before it discards anything. Files that haven't been sent are dropped on leaving the project's page.
- Times are shown in the reader's time zone. The strip's dates, and the times in mail, are the project's.

# Reviews

## January 8, 2027, at 4516b78
Unless it says otherwise, a case starts on Monday, March 1, 2027 at 9:00 UTC, with a project of 10 working days in UTC that's due on March 12. Sam is staff, and Cleo is its client.

### Bug: the strip marks agreed days off as "Added for the client's days"
- **Input.** Sam posts a blocking request. Cleo answers at 17:00 and Sam accepts, so the client has 1 day and delivery is March 15. Sam proposes March 15 to 19 off, and Cleo agrees. Delivery is now March 22. Open the project's page.
- **Right answer.** One day is marked as added for the client, and the five that agreement added are in neither side's color. NOTES.md says "The strip marks the days that agreement added in neither side's color", and a day off counts against nobody.
- **What it did.** All six days, March 15 to 19 and 22, have the client's amber outline, which the key calls "Added for the client's days". None is marked "Added by agreement", and the key has no such entry. So the strip blames the client for the week that the studio was closed, while the clock above it says 1 day. The figures and the delivery date are right.
- One of the studio's own days off gets the outline too. With March 15 listed before the project starts, one client's day marks both March 15 and 16.

### For the owner to decide
README.md or NOTES.md names each of these gaps. I tried them, and they could hurt someone.
1. **Staff can agree in the client's name, and leave no sign of it.** Sam adds a second address of his own as "cleo", accepts that invitation, and takes the real Cleo off. He proposes 20 more days and agrees from the new account, then puts Cleo back and takes the other off. She gets no mail, and sees herself as the only client, with the change agreed by "cleo". It can't be undone. Should the client be shown who has been on their project, or the address that agreed?
2. **A fast clock now stops work early by itself, and locks the client out.** Sam posts a request to stop on Thursday. On Tuesday the server's clock is two days fast for two minutes, while nobody is using it. Cleo is mailed at once that work has stopped. On Wednesday her answer is refused, and so is Sam's "Resume work", until Thursday at 9:00. If she doesn't try again, she has 2 days by Friday at 17:00. You chose to trust the clock before there were dates, when it took someone's step to do this. Does that still hold?
3. **A missed date is easy to overlook.** The only client accepts her invitation at 9:05 on the date. Work never stops, Sam isn't mailed, and his first screen says nothing. On Friday the client has 0 days. This is the first open question in NOTES.md.
4. **An outage can cost either side.** A date that comes during one counts only from the restart, which is the second open question. But a clock that's already running goes on: with the server down from Monday morning to Wednesday morning, Cleo is charged 2 days on which she couldn't answer. No rule mentions that.
5. **Setting the clock back revives a lapsed proposal.** Work has stopped, and a proposal of March 2 off lapses. On March 2 at 17:00 the client has 2 days. With the clock set back a day, Cleo can agree, and then has 1.

### What else I tried, and found nothing wrong with
- **In scenes:** a page left open past 9:00 and 13:00 with an answer half typed, mail to people who are added before and after a date, and control characters in a mail's subject and text.
- **On the built server:** a visitor, another project's client, and staff acting on an invited admin. Also 30 posts at once, a restart, a date that came while it was down, dates from year 0 to 9999, odd time zones, blank-looking text, HTML, SVG and empty files, and a 51st message.
- **In Chromium, at phone and desktop sizes:** half-typed and impossible dates, a reload and Escape in the request form, the proposal form's days off, and a reader in another time zone. A statement of 120 held days has every row, both scrolled and printed.
- **At size:** the first screen's list took under 0.2 s with 300 requests that had been blocking for a year, and with 334 agreed proposals, nearly all of the longest kind.

## January 8, 2027, a second review, at 9f0d453
The code is as it was above, and so is the starting point for a case. I found no wrong figure or date, no lost data and no leak.

### Bug: a link in a proposal's reason leaves who agreed off the printed statement
- **Input.** Sam proposes 3 more working days, with the reason `Packaging added, see https://docs.example.com/document/d/1BxiMVs0XRA5nFMdKvBdBZjgmUUqptlbs74OgvE2upms/edit`. Cleo agrees. Print the statement from Chromium, upright, on A4 or Letter.
- **Right answer.** The paper says who agreed, and when. NOTES.md says "The statement lists each agreed change with its terms, its reason, who proposed it, who agreed, and when", and README.md offers it for printing.
- **What it did.** The PDF has no "Agreed by" column, on that page or another. On Letter the table ends neatly after "Proposed by", so nothing looks missing. On A4 that column is cut too, and its date loses the month. Without the link, all five columns print.
- On a desktop's screen the columns are there, but the reason is cut short, at `https://docs.example.com/d…`. A link in a request's title also makes the table of days wider than the page in the print layout.

### Small bug: a time zone isn't found by its own name if that has an underscore
- **Input.** In "Start a project", type or paste `America/New_York` or `America/Los_Angeles` as the time zone.
- **Right answer.** It's offered, as `Europe/Berlin` is. That's the zone's standard name, and the one that the server saves.
- **What it did.** The list says "No matches", and the form can't be sent. `America/New York`, with a space, works.

### For the owner to decide
I tried each of these, and they could hurt someone. README.md or NOTES.md names the second and third.
1. **Mail can be dropped while the client's clock runs, and only the server's log shows it.** The mail relay is down from Friday, March 5 at 16:00, when Sam posts a blocking request, until Tuesday morning. By Thursday at 17:00 Cleo still has no mail, and has 4 days. If the relay refuses her address, the mail is given up after one try, and Sam's page shows nothing amiss. Should the studio be told that the client wasn't?
2. **Disabling a client for a moment stops their clock until someone notices.** Work has stopped on Monday. An admin disables Cleo, and enables her five minutes later. Sam isn't mailed, and his first screen doesn't mention the request. She never answers, and on Friday at 17:00 she has 0 days, where she'd have had 5. Only the request itself shows that work resumed. Should disabling warn of this, or mail whoever asked?
3. **The studio can turn a late delivery into "On time" by itself.** On March 15 the page says "1 working day late". Sam posts a blocking request at 12:58, withdraws it at 17:00 and delivers. The record says "On time", with 1 day against Cleo. The other way round, a real wait from Monday at 13:00 to Tuesday at 13:00 gains the studio nothing.
4. **A mail's link doesn't lead to its request if the client has to sign in first.** On a phone, Cleo opens the link to request #3 and signs in. She's left at the top of the project's page, more than two screens above it. If she's already signed in, it scrolls there.

### What else I tried, and found nothing wrong with
- **Mail, through a relay of my own:** a full mailbox beside a good one, addresses with quotes, accents and other odd but allowed forms, a line of 4,000 characters, lines that start with a dot, and one invitee added to two projects.
- **Files:** 13 odd names, positions that don't exist, 50 MB sent over 200 seconds, a file that changes after it's picked, and a download after delivery, 400 days and four restarts.
- **On the built server:** a request of 613 steps and 12 MB through a kill, two admins who disable each other at once, inviting an address that has an account, and zones' older names, such as Asia/Calcutta.
- **In Chromium:** double clicks on Accept, Stop work and Remove, Back while asked to confirm a delivery, and two people renaming at once. Half-typed answers through a reload, another project, an ended session and a restart. A client taken off, and staff demoted, with the page open. Odd numbers of days, a zone that's typed but not chosen, 40 delivered projects, and a statement of 200 days with rows of very different heights.

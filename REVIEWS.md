# Reviews

## January 8, 2027, at 4516b78
Unless it says otherwise, a case starts on Monday, March 1, 2027 at 9:00 UTC, with a project of 10 working days in UTC that's due on March 12. Sam is staff, and Cleo is its client.

### Bug: the strip marks agreed days off as "Added for the client's days"
- **Input.** Sam posts a blocking request. Cleo answers at 17:00 and Sam accepts, so the client has 1 day and delivery is March 15. Sam proposes March 15 to 19 off, and Cleo agrees. Delivery is now March 22. Open the project's page.
- **Right answer.** One day is marked as added for the client, and the five that agreement added are in neither side's color. NOTES.md says "The strip marks the days that agreement added in neither side's color", and a day off counts against nobody.
- **What it did.** All six days, March 15 to 19 and 22, have the client's amber outline, which the key calls "Added for the client's days". None is marked "Added by agreement", and the key has no such entry. So the strip blames the client for the week that the studio was closed, while the clock above it says 1 day. The figures and the delivery date are right.
- One of the studio's own days off gets the outline too. With March 15 listed before the project starts, one client's day marks both March 15 and 16.

### For the owner to decide
README.md or NOTES.md names each of these gaps. I tried them, and they could hurt someone.
1. **Staff can agree in the client's name, and leave no sign of it.** Sam adds a second address of his own as "cleo", accepts that invitation, and takes the real Cleo off. He proposes 20 more days and agrees from the new account, then puts Cleo back and takes the other off. She gets no mail, and sees herself as the only client, with the change agreed by "cleo". It can't be undone. Should the client be shown who has been on their project, or the address that agreed?
2. **A fast clock now stops work early by itself, and locks the client out.** Sam posts a request to stop on Thursday. On Tuesday the server's clock is two days fast for two minutes, while nobody is using it. Cleo is mailed at once that work has stopped. On Wednesday her answer is refused, and so is Sam's "Resume work", until Thursday at 9:00. If she doesn't try again, she has 2 days by Friday at 17:00. You chose to trust the clock before there were dates, when it took someone's step to do this. Does that still hold?
3. **A missed date is easy to overlook.** The only client accepts her invitation at 9:05 on the date. Work never stops, Sam isn't mailed, and his first screen says nothing. On Friday the client has 0 days. This is the first open question in NOTES.md.
4. **An outage can cost either side.** A date that comes during one counts only from the restart, which is the second open question. But a clock that's already running goes on: with the server down from Monday morning to Wednesday morning, Cleo is charged 2 days on which she couldn't answer. No rule mentions that.
5. **Setting the clock back revives a lapsed proposal.** Work has stopped, and a proposal of March 2 off lapses. On March 2 at 17:00 the client has 2 days. With the clock set back a day, Cleo can agree, and then has 1.

### What else I tried, and found nothing wrong with
- **In scenes:** a page left open past 9:00 and 13:00 with an answer half typed, mail to people who are added before and after a date, and control characters in a mail's subject and text.
- **On the built server:** a visitor, another project's client, and staff acting on an invited admin. Also 30 posts at once, a restart, a date that came while it was down, dates from year 0 to 9999, odd time zones, blank-looking text, HTML, SVG and empty files, and a 51st message.
- **In Chromium, at phone and desktop sizes:** half-typed and impossible dates, a reload and Escape in the request form, the proposal form's days off, and a reader in another time zone. A statement of 120 held days has every row, both scrolled and printed.
- **At size:** the first screen's list took under 0.2 s with 300 requests that had been blocking for a year, and with 334 agreed proposals, nearly all of the longest kind.

# Reviews

## 2027-01-08, at 9e3e63e

I found no bug that loses data, gives a wrong count or next day, or shows someone what isn't
theirs. There are two small ones. All of this was seen on the program as it's committed.

### Bugs

**1. A day that two parents share is called "no longer a shared day".**
- Input: Nia and Cy are connected, and both want both kinds of outing. They have an accepted
  playdate on Wednesday 13 January. Each then adds an exception that makes them child-free that day.
- Right answer: the 13th is still shared, now for adult company (NOTES.md, Calendars). A warning
  makes sense, but it shouldn't tell them that they don't share the day.
- What it did: Nia's calendar says "Wed, Jan 13 is no longer a shared day: Playdate with Cy", while
  her dates with Cy list the 13th for adult company. Proposing it as that is refused with "One of
  you has already proposed that day". Nothing says that calling off the playdate would free it.

**2. A member with about 30,000 long plans can't be removed, or delete their account.** A real
support group is very unlikely to get there.
- Input: a member is connected with 360 others, and each proposes 83 days to them. Every name,
  place and note is as long as it may be (60, 80 and 400 characters), and is all "😀". The admin
  removes the member, and then the member tries to delete their account.
- Right answer: both work. NOTES.md says that nothing a member does can stop a leader from putting
  them out, and it sets no limit on members, connections or plans.
- What it did: both got 413, "a change can write at most 67108864 bytes (max_change_bytes)…".
  Blocking that member still worked.

### Gaps that could hurt someone, for the owner to decide

I tried each. README.md or NOTES.md already allows for all but the first.

1. **A connected parent can read your whole calendar with two changes.** Max saved a pattern of
   always having his children, and then one of never having them. His shared dates gave all 84 of
   Nia's days, even though his counts were held back. She had both kinds of outing and any day
   chosen, as everyone does at first. Her calendar says that they "see just the days you share",
   and the dialog for connecting has no warning.
2. **A stranger can read your dates from counts.** With no usual days and one available date, Max
   learned for ten days in a row whether Nia had her children, before his counts were held back.
3. **A "no" doesn't outlast the other parent's account.** Nia disconnected from Max. He deleted his
   account, was let in again with the same address, and could invite her with a note. A block held.
4. **A block doesn't hold against another address for the same inbox,** such as max+2@example.com.
5. **Whoever blocks first can't be blocked back, and can skip the wait.** Max blocked Nia, deleted
   his account and was let in again. He had their count at once.
6. **A removed leader's invitation still admits someone,** who then sees every member.
7. **An email about a call-off can be late.** Of six plans called off in a row, five were mailed at
   once. The sixth waits for up to an hour, however soon the plan is.

### What I tried, and found right

- Counts and next days against a separate model, for 364 ordered pairs on the built server. It had
  patterns of 1 to 84 days, starts from 2000 to just past the twelve weeks, exceptions, marks,
  usual weeks, what each is looking for, and open and declined plans.
- Visitors' calls, a lost reply, 160 racing proposals from both sides, and a block among proposals.
- A kill and a restart, a journal cut in half (it refuses to start), and an ADMIN_EMAIL that's
  already a member's.
- A relay that refuses or defers some addresses. The rest got their mail, and the log named no
  recipient. A deleted address left the files, even with mail to it stuck in an outage.
- Addresses that differ by case or accent, dates in the years 1 and 9999, and names with markup,
  line breaks or no visible letters, on the page and in the calendar file.
- In Chromium, down to 320 pixels wide: both orders, a list that moves under an open dialog, a stale
  pattern form, marks, blocking, deleting an account and the time zone. In scenes: a screen left
  open over midnight, offline, and through a restart.

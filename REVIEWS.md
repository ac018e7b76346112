# Reviews

## 2027-01-08, at 9e3e63e

I found no bug that loses data, gives a wrong count or next day, or shows someone what isn't
theirs. There are two small ones. All of this was seen on the program as it's committed.

### Bugs

**1. A day that two parents share is called "no longer a shared day".**
- Input: Nia and Cy are connected, and both want both kinds of outing. They have an accepted
  playdate on Wednesday 13 January. Each then adds an exception that makes them child-free that day.
- Right answer: the 13th is still shared, now for adult company (NOTES.md, Calendars). A warning
  makes sense, but it shouldn't tell them that they don't share the day.
- What it did: Nia's calendar says "Wed, Jan 13 is no longer a shared day: Playdate with Cy", while
  her dates with Cy list the 13th for adult company. Proposing it as that is refused with "One of
  you has already proposed that day". Nothing says that calling off the playdate would free it.

**2. A member with about 30,000 long plans can't be removed, or delete their account.** A real
support group is very unlikely to get there.
- Input: a member is connected with 360 others, and each proposes 83 days to them. Every name,
  place and note is as long as it may be (60, 80 and 400 characters), and is all "😀". The admin
  removes the member, and then the member tries to delete their account.
- Right answer: both work. NOTES.md says that nothing a member does can stop a leader from putting
  them out, and it sets no limit on members, connections or plans.
- What it did: both got 413, "a change can write at most 67108864 bytes (max_change_bytes)…".
  Blocking that member still worked.

### Gaps that could hurt someone, for the owner to decide

I tried each. README.md or NOTES.md already allows for all but the first.

1. **A connected parent can read your whole calendar with two changes.** Max saved a pattern of
   always having his children, and then one of never having them. His shared dates gave all 84 of
   Nia's days, even though his counts were held back. She had both kinds of outing and any day
   chosen, as everyone does at first. Her calendar says that they "see just the days you share",
   and the dialog for connecting has no warning.
2. **A stranger can read your dates from counts.** With no usual days and one available date, Max
   learned for ten days in a row whether Nia had her children, before his counts were held back.
3. **A "no" doesn't outlast the other parent's account.** Nia disconnected from Max. He deleted his
   account, was let in again with the same address, and could invite her with a note. A block held.
4. **A block doesn't hold against another address for the same inbox,** such as max+2@example.com.
5. **Whoever blocks first can't be blocked back, and can skip the wait.** Max blocked Nia, deleted
   his account and was let in again. He had their count at once.
6. **A removed leader's invitation still admits someone,** who then sees every member.
7. **An email about a call-off can be late.** Of six plans called off in a row, five were mailed at
   once. The sixth waits for up to an hour, however soon the plan is.

### What I tried, and found right

- Counts and next days against a separate model, for 364 ordered pairs on the built server. It had
  patterns of 1 to 84 days, starts from 2000 to just past the twelve weeks, exceptions, marks,
  usual weeks, what each is looking for, and open and declined plans.
- Visitors' calls, a lost reply, 160 racing proposals from both sides, and a block among proposals.
- A kill and a restart, a journal cut in half (it refuses to start), and an ADMIN_EMAIL that's
  already a member's.
- A relay that refuses or defers some addresses. The rest got their mail, and the log named no
  recipient. A deleted address left the files, even with mail to it stuck in an outage.
- Addresses that differ by case or accent, dates in the years 1 and 9999, and names with markup,
  line breaks or no visible letters, on the page and in the calendar file.
- In Chromium, down to 320 pixels wide: both orders, a list that moves under an open dialog, a stale
  pattern form, marks, blocking, deleting an account and the time zone. In scenes: a screen left
  open over midnight, offline, and through a restart.

## 2027-01-08, a second review, at c8020d1

I looked where the first didn't: accounts, the leaders' screen, upgrades, and what one parent can do
to another. I found no bug that loses data, gives a wrong count or next day, or shows someone what
isn't theirs. There's one very small one. The code hasn't changed, so the two above still stand.

### Bug

**1. A newcomer who chooses "Both" is still told to introduce themselves.**
- Input: join, follow "Introduce yourself", choose "Both", leave the optional fields empty, and save.
- Right answer: the step is ticked. All that it asks is "Say whether you'd like playdates, adult
  company or both."
- What it did: the step stayed undone. Saving "Playdates" ticked it, and then saving "Both" took the
  tick away again. It doesn't affect admission or counts.

### Gaps that could hurt someone, for the owner to decide

I tried each, and the worst come first. None breaks a rule in SPEC.md, README.md or NOTES.md.

1. **A member can pose as another, and so get your dates.** Max copied Cy's name and profile, and
   invited Nia. She saw "Cy would like to connect", and two cards for Cy with the same profile and
   count. She pressed Connect, and Max had all 84 of their shared dates. NOTES.md allows any name.
2. **Whoever can read your inbox can take your account, and you can't change its address.** A reset
   link gave all of Nia's plans, with their places. She was signed out, and the link was the only
   email. src/notices.stet itself expects that a former partner may read that inbox.
3. **Someone who was removed can come back looking new.** Max was removed, deleted his account, and
   asked to join as "Matt" with the same address. The leader saw an ordinary newcomer, and his old
   row had gone from People. README.md relies on a leader's care in admitting people.
4. **A block doesn't take away what they wrote.** Max proposed 83 days, each with a message. Until
   Nia blocked him, those left her no next day with Bo. Afterwards all 83 messages were still under
   Plans, with no way to remove them, even once he was removed and had deleted his account. Each
   stays until its day is over. After the block he could still read the place that she had proposed.
5. **A newcomer can't block anyone before being seen.** The screen for waiting asks for a profile and
   a pattern, and a block is refused until admission. Bo had Joy's count as soon as she was admitted,
   before she could know that he was in the group.
6. **A swap can undo an accepted plan with little sign.** Nia's exception took away their playdate's
   day. She wasn't asked first, as she is for a mark. Bo got no email and no badge in the bar, and
   his card said "It's on" beside the warning.
7. **"Week on, week off" changes over on Mondays, whatever the starting date.** With a start on
   Friday 8 January, it saved three days with the children, seven without and four with. The
   preview shows that, but a parent who hands over on Fridays could miss it.
8. **A stale form says to check a change that it doesn't show.** On another device, a parent cleared
   their days for adult company. The open form for the usual week refused once, with "Please check
   it and try again", and still had all seven ticked. A second press put all seven back.

### What I tried, and found right

- Accounts: joining with a member's or an invited address, codes in capitals or with a space, a
  repeated and an expired invitation, and malformed addresses. A new password ended other sessions
  and a reset link, and 40 wrong passwords didn't lock the owner out.
- Data saved by a build of 6c84181, with blocks, a deleted account and an open invitation. It came
  through the upgrade, and a tab from that build saved without losing a mark. That build and e258d7f's
  then refused to start on it, as did a second server on the same folder.
- 400 members, 149 of them with 100 exceptions and 100 marks, and one with 990 plans. That member's
  matches, plans and removal each took under 50 ms.
- In Chromium: double clicks on Admit, Decline and Remove, and the leaders' table of 62 while people
  renamed themselves under an open menu or question. Also a session that ends under a dialog, another
  parent signing in there, Back after signing out, a half-typed time, five languages and time zones,
  and the longest text on a phone.
- Unknown time zones, and SITE_URL with and without a closing slash. In scenes: the day that the
  clocks go forward, and a wait of 168 hours across that and a restart.

I couldn't try a backup, since this copy of Stet lacks the tool that writes out/backup.

# Notes

## Open questions about the spec

None.

## Rules that must always hold

### Who may see and do what

| Who | May |
|-|-|
| A visitor | Ask to join, sign in, and reset a password |
| Someone who is waiting, or was turned away | Keep their own profile and calendar, and delete their account. They see no members, and no member sees them, apart from names on earlier plans and blocks |
| A member | Also see the other members' profiles and a count of shared days, invite them to connect, and block them |
| Two connected members | Also see the dates that they share, and propose one |
| A leader | Also see everyone's profile and email address, admit, invite and remove members, and set the group's time zone. A leader sees no more of calendars, connections or plans than any member does |
| An admin | Also give roles, and remove leaders and other admins |

Outside the leaders' list, nobody is shown a name that I took while they couldn't see me, until
they can see me again.

### Calendars and counts

- Only I can change my profile and my calendar. Nobody else, not even a connected parent or a
  leader, is sent my pattern, exceptions, usual week, marks or labels. To them, a day on which I
  can't meet is like any other that we don't share.
- Only my pattern and my exceptions say who has the children. Patterns of different lengths are
  compared on real calendar dates, and an exception always overrides the pattern for its day.
- A mark, which is busy or available, overrides my usual week for its days alone. On any other day,
  my playdate days say whether I can meet if my children are with me, and my company days if they
  aren't. I can't meet on an unknown day, even if it's marked available.
- No day has two exceptions, or two marks.
- A day is shared if we can both meet on it, and we both have our children and both want playdates,
  or we're both child-free and both want adult company. No other day is counted or listed.
- Parents are ranked by our shared days in the next twelve weeks: today and the 83 days after it.
  Every count that I'm shown is exact, by both calendars as they are now, and no plan lowers one.
- A next day that I'm shown is the earliest that we share and on which I have no open plan.
- "Most days" and "Soonest" list the same parents, each once, with the same counts.
- While my counts are held back, nothing I'm sent depends on the days of parents I'm not connected
  with, not even the order of the list.
- Nothing lowers my tally of calendar changes before its week ends.

### The group

- Nobody gets into the group unless a leader admits or invites them.
- Nothing that a member or a newcomer does can stop a leader from putting them out. README.md has
  the one known way in which the program falls short of this.
- Deleting an account and returning with the same address ends no block against it, and doesn't hide
  from leaders that it was put out. Nobody but a leader is told of that, and no readable copy of a
  deleted account's address is kept.

### Connecting and blocking

- Until we've both agreed to connect, we see only a count of our shared days, and no dates. That
  includes a next day, and any order that depends on one.
- Nobody can agree for me or undo my "no". While my account exists, only I can end my block.
- For seven days after unblocking me, an account gets no count of ours and can't invite me, unless
  I invite it first.
- Only members connect. No invitation or connection outlasts a removal, a "no" or a block.
- The server's log never says with whom a member connects, parts or makes a plan.

### Plans

- A date is proposed or accepted only between connected parents, for a day that they share in the
  next twelve weeks. Only the parent who was asked can accept or decline.
- A plan is open while it's proposed or accepted, and is open only while its parents are connected.
- A plan's day, time and place never change after it's proposed.
- A plan never says "It's on" unless its day is shared for its kind of outing.
- Nobody but the two of us sees our plans, and I'm never sent the place or message of a plan with
  someone whom I can't see.
- A plan is deleted, whatever its status, once its day is more than seven days past.

## Other rules that a user would notice

### Calendars

- "Today" is the date in the group's time zone, which is UTC until a leader chooses another.
- A pattern is 1 to 84 days long. The days before it starts are unknown, unless an exception covers
  them. Its start, exceptions and marks are in the years 2000 to 2099.
- "Week on, week off" and "4 on, 4 off" begin their days with the children on the starting date. The
  other common patterns keep to their days of the week, whatever day they start on.
- Exceptions, marks and a usual week need a pattern first, and outlast a change of pattern.
- A parent can have 100 exceptions and 100 marks, each with a label of up to 40 characters. A mark
  may overlap an exception. Those that are over can't be added, and are dropped at the next
  calendar change of any kind.
- A usual week starts with all seven days for both kinds of outing, and may have none. "Any day"
  and "Weekends only", which is Saturday and Sunday, fill in both kinds. While it has all seven for
  both, the matches screen and the screen for waiting have a line that leads to it.
- Whether I can meet on a day doesn't depend on what I'm looking for. My calendar and the pattern's
  preview cross out the days on which I can't, and my calendar counts the rest.
- The pattern screen shows the twelve weeks as they'll be once it's saved. It warns that a
  determined member could work out days from counts, and that blocking them stops their counts.

### The allowance

- A save uses one of my week's 12 changes only if I'm a member, and it alters whether one of my next
  84 days is with children, child-free or unknown, or whether I can meet on one. With three or fewer
  left, my calendar screen says how many, and what happens next.
- A thirteenth such change is saved, and my counts are then held back until Monday. I get none for
  any parent I'm not connected with, whether or not they have a calendar, and I'm told why. That's
  all that it affects.
- If a new time zone turns Monday back into Sunday, the week that had begun goes on, and that
  Sunday's changes are added to it.

### Matches

- The screen opens with "Most days" each time, where parents with equal counts are listed by name.
  Those without a count, for whatever reason, follow in one list by name, and can be blocked.
- "Soonest" puts the earliest next day first and then the cards that have none, with ties as they
  are under "Most days". An empty list has no choice of order.
- A connected parent's card has our next day, which may be today, and its kind of outing. Any open
  plan of mine takes its whole day out, whatever its kind of outing, and even if it has the warning
  or its time has passed. The other parent's plans with anyone else don't, so our cards may differ.

### Connecting and blocking

- Two parents who invite each other are connected.
- Once I decline or disconnect, the other parent can't invite me again until I've invited them,
  or blocked and unblocked them. They see "Not connecting for now".
- Disconnecting, blocking, being removed and deleting an account each end the connection and call
  off its plans. Unblocking or being admitted again restores neither.
- A block hides each of us from the other, but not from a leader's list of people. They stay on my
  list of blocks, under the name that I could last see, until my wait is over. Meanwhile none of our
  plans is listed for me, even once their account is deleted.
- My wait is the 168 hours after I unblock them, in which I have no card or page for them, and my
  list says when it ends. They see me at once, and can block me, or invite me, which ends the wait
  even if it's then withdrawn. I can block them again from my list, even if they've blocked me or
  either of us has been removed, and the next unblocking starts a full wait.

### Plans

- Two parents have at most one plan for a day, and a new proposal replaces one that fell through.
  Plans with different parents may share a day.
- A plan can't be proposed or accepted once its time has passed. It isn't listed once its day is
  over, and nobody is emailed when it's deleted.
- A listed plan with someone whom I can't see keeps its day, time, kind and status, and has the name
  that they had when it was proposed. Its place and message come back if I can see them again. For
  blocks and plans from before names were saved with them, the names are as at the upgrade.
- The Plans badge counts each plan that has the warning or needs my answer, once.

### A plan's warning

- An open plan has the warning while its day isn't shared for its kind of outing. Both parents see
  it on the plan's card and on their calendar screen. The plan stays, and can't be accepted. If it
  was accepted, it's still under "Coming up", and says "Accepted", with no "Add to calendar".
- The warning names the kind of outing, since the day may now be shared for the other kind. So does
  the refusal to propose or accept a day that isn't shared. A proposal for the other kind is told to
  call the plan off first, or to do so by declining it if it awaits my answer.
- Before I save any change to my calendar or to what I'm looking for, the page names the plans that
  would newly get the warning, says who will be emailed, and asks me to confirm. Each other parent
  gets one email if any of those plans with them was accepted. Nobody is emailed when a warning goes.
- A leader who moves the time zone back a day can put a plan just beyond the twelve weeks. It has
  the warning until the next midnight, and nobody is asked or emailed.

### The group, leaving it and coming back

- Someone whom a leader invites isn't shown to members until they've chosen a password. Inviting
  them again sends a new link, and keeps the first name. To correct it, withdraw the invitation.
- A leader or an admin who is removed loses their role. An admin can't delete their own account.
- Deleting an account deletes its profile, calendar and connections, the blocks, waits and "no"s
  that it made, and any "no" about it. Its plans stay for the other parent, as with "a former
  member", and a block on a later account with that address doesn't take them off the list.
- Two things outlast an account, and its owner is told of both before deleting it, whether or not
  they apply. Both go by its address, in capitals or not.
  - A block or a wait about it stays on its maker's list, and holds against any later account,
    whether that joins or is invited. Nobody is told.
  - If it was removed or turned away, a later request says so on the leaders' card, and Admit asks
    first, there or under People. That lasts until the address is admitted, accepts an invitation or
    is added as an admin by the server's settings. Accounts that were deleted before the program
    kept this aren't remembered.

### Emails

- Emails tell of newcomers, admission, invitations, connections, proposals, answers, call-offs and
  warnings on accepted plans. They have no name, date or place in them, and can be turned off.
- I get up to five emails of one kind at once, and then one an hour. News that comes sooner waits,
  and goes as one email. A restart of the server gives five afresh.

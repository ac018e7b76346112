# Notes

## Open questions about the spec

None.

## Rules that must always hold

### Who may see and do what

| Who | May |
|-|-|
| A visitor | Ask to join, sign in, and reset a password |
| Someone who is waiting, or was turned away | Keep their own profile and calendar, and delete their account. They see no members, and no member sees them, apart from names on earlier plans and blocks |
| A member | Also see the other members' profiles and a count of shared days, invite them to connect, and block them |
| Two connected members | Also see the dates that they share, and propose one |
| A leader | Also see everyone's profile and email address, admit, invite and remove members, and set the group's time zone. A leader sees no more of calendars, connections or plans than any member does |
| An admin | Also give roles, and remove leaders and other admins |

Outside the leaders' list, nobody is shown a name that I took while they couldn't see me, until
they can see me again.

### Calendars

- Only I can change my profile and my calendar.
- Nobody else, not even a connected parent or a leader, is sent my pattern, exceptions, usual week,
  marks or labels. To them, a day on which I can't meet is like any other that we don't share.
- An exception always overrides the pattern for its day, and no day has two exceptions.
- Patterns of different lengths are compared on real calendar dates.
- A mark overrides my usual week for its days alone, and no day has two marks. On any other day, my
  playdate days say whether I can meet if my children are with me, and my company days if they
  aren't. I can't meet on an unknown day, even if it's marked available.
- No usual week or mark changes whether my children are with me on a day.
- A day is shared if we can both meet on it, and we both have our children and both want playdates,
  or we're both child-free and both want adult company. No other day is.
- A day on which either of us can't meet is never counted, listed as shared, proposed or accepted.
- Parents are ranked by our shared days in the next twelve weeks: today and the 83 days after it.
- A next day that I'm shown is one that we share and on which I have no open plan, and there's no
  earlier such day. A plan is open while it's proposed or accepted, even if it has the warning.
- "Most days" and "Soonest" list the same parents, each once, with the same counts. A plan never
  lowers a count.
- Every count that I'm shown is exact, and follows both calendars as they are now. None ignores an
  exception.
- While my counts are held back, nothing I'm sent depends on the days of parents I'm not connected
  with, not even the order of the list.
- Nothing lowers my tally of calendar changes before its week ends.

### The group

- Nobody gets into the group unless a leader admits or invites them.
- Nothing that a member or a newcomer does can stop a leader from putting them out.
- Someone who was put out can't hide that from leaders by deleting their account and returning with
  the same address. Nobody but a leader is told.

### Connecting

- Until we've both agreed to connect, we see only a count of our shared days, and no dates. That
  includes a next day, and any order that depends on one.
- Nobody can agree for me, and nobody can undo my "no" or my block.
- While my account exists, only I can end my block. Deleting theirs and coming back with the same
  address doesn't.
- No readable copy of a deleted account's address is kept.
- For seven days after unblocking me, an account gets no count of ours and can't invite me, unless
  I invite it first.
- The server's log never says with whom a member connects, parts or makes a plan.
- Only members connect. No invitation or connection outlasts a removal, a "no" or a block.

### Plans

- A date is proposed or accepted only between connected parents, for a day that they share in the
  next twelve weeks.
- A plan is open only while its two parents are connected.
- Only the parent who was asked can accept or decline.
- A plan's day, time and place never change after it's proposed.
- A plan never says "It's on" unless its day is shared for its kind of outing.
- Nobody but the two of us sees our plans.
- I'm never sent the place or message of a plan with someone whom I can't see.
- A plan is deleted, whatever its status, once its day is more than seven days past.

## Other rules that a user would notice

- One server is one group. "Today" is the date in the group's time zone, which is UTC until a
  leader chooses another.
- A pattern is 1 to 84 days long. Its start, exceptions and marks are in the years 2000 to 2099.
- A parent can have 100 exceptions and 100 marks, each with a label of up to 40 characters. A mark
  may overlap an exception. Those that are over can't be added, and are dropped at the next
  calendar change of any kind.
- Exceptions, marks and a usual week need a pattern first, and outlast a change of pattern.
- A usual week starts with all seven days for both kinds of outing, and may have none. "Any day"
  and "Weekends only" fill in both kinds, and weekends are Saturday and Sunday.
- Whether I can meet on a day doesn't depend on what I'm looking for. My calendar and the pattern's
  preview cross out the days on which I can't, unknown ones included, and my calendar counts the rest.
- Once I have a pattern, and while my usual week has all seven days for both, the matches screen has
  a line that leads to it. So does the screen that I get while waiting to be admitted.
- The days before a pattern starts are unknown, and match nobody's, unless an exception covers them.
- I have an allowance of 12 calendar changes from Monday to Sunday. A change uses one only if I'm a
  member when I make it, and it alters whether one of my next 84 days is with children, child-free
  or unknown, or whether I can meet on one. One save uses one at most.
  With three or fewer left, my calendar screen says how many, and what happens next.
  A tally that an earlier release saved stands until its week ends. So does one whose Monday a new
  time zone turns back into Sunday, and that Sunday's changes are added to it.
- A thirteenth such change is saved, and my counts are then held back until Monday. I get none for
  any parent I'm not connected with, whether or not they have a calendar, and I'm told why. I can
  still invite, answer and block. It doesn't affect my connections, or what others see of me.
- Parents with equal counts are listed by name. Those without a count, for whatever reason, follow
  in one list by name. So someone with no calendar can be blocked before they ever see a count.
- Only a connected parent's card has a next day. Under "Soonest", everyone else follows by count.
- An open plan takes its whole day out of my next days, whatever its kind of outing, and even once
  its time has passed. The other parent's plans with anyone else don't, so our cards may differ.
- The matches screen opens with "Most days" each time. An empty list has no choice of order.
- "Week on, week off" and "4 on, 4 off" begin their days with the children on the starting date. The
  other common patterns keep to their days of the week, whatever day they start on.
- The pattern screen shows the twelve weeks as they'll be once it's saved, exceptions included.
- The pattern screen warns that a determined member could work out days from counts, and that
  blocking them stops their counts.
- A member can change their name at any time, and names needn't be unique.
- My list of blocks has each name as it was when I could last see that parent. A plan with someone
  whom I can't see has the name that they had when it was proposed. Blocks and plans from an earlier
  release have the names as they were at the upgrade.
- Two parents who invite each other are connected.
- Once I decline or disconnect, the other parent can't invite me again until I've invited them,
  or blocked and unblocked them. They see "Not connecting for now".
- A block hides each of us from the other, apart from my earlier name on their plans, and theirs on
  my list of blocks. It doesn't take me off a leader's list of people.
- While someone is on my list of blocks, which includes my wait, none of our plans is listed for me,
  even once their account is deleted. Plans with an account that they deleted before I blocked them
  aren't known to be theirs, and stay, as with "a former member".
- Any other plan with someone whom I can't see keeps its day, time, kind and status. Its place and
  message come back if I can see them again.
- Whoever lifts a block waits 168 hours, with no card, page or count for the other parent. The
  other parent sees them at once, and can block or invite them. That invitation ends the wait, even
  if it's then withdrawn. Nobody is emailed about an unblocking.
- During my wait, they stay on my list of blocks, with when it ends. I can block them again from
  there, even if they've blocked me or either of us has been removed. The next unblocking starts a
  full wait.
- Disconnecting, blocking, being removed and deleting an account each end the connection and call
  off its plans. Unblocking or being admitted again restores neither.
- Two parents have at most one plan for a day. A new proposal replaces one that fell through.
  Plans with different parents may share a day. If a plan with the warning is in the way, the
  refusal says to call it off first, or to do so by declining it if it awaits my answer.
- If a calendar or a profile changes, and an open plan's day is no longer shared for its kind of
  outing, the plan stays, both see a warning, and it can't be accepted. If it was accepted, it stays
  under "Coming up" and says "Accepted", with no "Add to calendar".
- The warning names the kind of outing, since the day may now be shared for the other kind. So does
  the refusal to propose or accept a day that isn't shared.
- The Plans badge counts each plan that has the warning or needs my answer, once.
- Before saving a pattern, a usual week or what I'm looking for, or adding, changing or removing an
  exception or a mark, the page names the open plans that would get the warning, says who will be
  emailed, and asks me to confirm. It leaves out those that have the warning already.
- If my change gives accepted plans the warning, each other parent gets one email. Nobody is emailed
  for a plan that's only proposed, or when a warning goes.
- A leader who moves the time zone back a day can put a plan just beyond the twelve weeks. It has
  the warning until the next midnight, and nobody is asked or emailed.
- A plan isn't listed once its day is over. It can't be proposed or accepted once its time has
  passed.
- Old plans are deleted every hour, whether or not anyone signs in, and nobody is emailed.
- Someone whom a leader invites isn't shown to members until they've chosen a password. Inviting
  them again sends a new link, and keeps the first name. To correct it, withdraw the invitation.
- A leader or an admin who is removed loses their role. An admin can't delete their own account.
- Leaders are trusted. Their invitations outlast their removal, and the allowance needn't be proof
  against them.
- Deleting an account deletes its profile, calendar and connections. Its plans stay for the other
  parent, as with "a former member". The blocks, waits and "no"s that it made go, and so does a "no"
  about it.
- A block or a wait about a deleted account stays on its maker's list, and holds against any later
  account with that address, in capitals or not, whether it joins or is invited. Nobody is told. The
  dialog for deleting an account tells everyone that any blocks against them will remain.
- If an account is deleted while it's removed or turned away, any later request from its address, in
  capitals or not, says so on the leaders' card. Admit then asks first, there or under People. That
  lasts until the address is admitted, accepts an invitation or is added as an admin by the server's
  settings. An invitation that's only sent, or is withdrawn, doesn't end it. The dialog for deleting
  an account tells everyone of this. Accounts deleted under an earlier release aren't remembered.
- Emails tell of newcomers, admission, invitations, connections, proposals, answers, call-offs and
  changes that affect an accepted plan. They have no name, date or place in them, and can be turned
  off.
- I get up to five emails of one kind at once, and then one an hour. News that comes sooner waits,
  and goes as one email. A restart of the server gives five afresh.

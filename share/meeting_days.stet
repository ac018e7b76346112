// The days on which a parent can meet. These say nothing of who has the children.
import time { Date }
import ./custody { Label }

// Whether each day of the week is chosen, beginning with Monday.
pub type Weekdays = [Bool; 7]

pub data UsualWeek { playdates: Weekdays, company: Weekdays }

pub const any_day = UsualWeek { playdates: [true; 7], company: [true; 7] }

const weekend: Weekdays = [false, false, false, false, false, true, true]
pub const weekends_only = UsualWeek { playdates: weekend, company: weekend }

pub fn UsualWeek.allows(self, day: Date, has_children: Bool) -> Bool {
  if has_children { @playdates[day.weekday() - 1] } else { @company[day.weekday() - 1] }
}

pub type MarkKind = busy | available

// Overrides the usual week, from `first` through `last`.
pub data Mark { first: Date, last: Date, kind: MarkKind, label: Label = "" }

pub fn Mark.covers(self, day: Date) -> Bool { @first <= day <= @last }

pub fn Mark.overlaps(self, other: Mark) -> Bool { @first <= other.last and other.first <= @last }

// Each mark ends before the next begins, so no day has two.
fn are_in_order(marks: [Mark]) -> Bool {
  claim result == (every i in 0..marks.size {
    marks[i].first <= marks[i].last
      and every earlier in 0..i { marks[earlier].last < marks[i].first }
  })

  for i, mark in marks {
    if mark.last < mark.first { return false }
    if i > 0 and mark.first <= marks[i - 1].last { return false }
  }

  true
}

pub const max_marks = 100

pub type Marks = List<Mark> where it.size <= max_marks and are_in_order(it)

// The days on which a parent can meet. These say nothing of who has the children.
import time { Date }
import ./date_runs { DateRun, Label }

// Whether each day of the week is chosen, beginning with Monday.
pub type Weekdays = [Bool; 7]

pub data UsualWeek { playdates: Weekdays, company: Weekdays }

pub const any_day = UsualWeek { playdates: [true; 7], company: [true; 7] }

const weekend: Weekdays = [false, false, false, false, false, true, true]
pub const weekends_only = UsualWeek { playdates: weekend, company: weekend }

pub fn UsualWeek.allows(self, day: Date, has_children: Bool) -> Bool {
  if has_children { @playdates[day.weekday() - 1] } else { @company[day.weekday() - 1] }
}

pub type MarkKind = busy | available

// Overrides the usual week, from `first` through `last`.
pub data Mark { first: Date, last: Date, kind: MarkKind, label: Label = "" }

pub Mark is DateRun {
  noun = "mark"
  fn first_day(self) -> Date { @first }
  fn last_day(self) -> Date { @last }
  fn label_text(self) -> Label { @label }
}

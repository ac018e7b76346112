// How a parent's own days are drawn.
import time { Date }
import ../../share/custody { Schedule }
import ./words { custody_title, short_date }

pub view OwnDay(schedule: Schedule, date: Date, ...button) {
  live custody = schedule.custody_on(date)
  live is_exception = schedule.exception_on(date) is not none
  live remark = if @is_exception { ", as an exception" } else { "" }
  live can_meet = schedule.can_meet_on(date)
  live warning = if @can_meet { "" } else { ", can't meet" }

  <button
    type="button"
    class="plain day {@custody?.name else "unknown"}"
    class.exception={@is_exception}
    class.cant-meet={not @can_meet}
    aria-label="{short_date(date)}: {custody_title(@custody)}{@remark}{@warning}"
    ...
  >
    {date.day}
  </button>
}

pub view CustodyLegend(children: view()) {
  <ul class="legend">
    <li><span class="day with_children"></span>"With children"</li>
    <li><span class="day child_free"></span>"Child-free"</li>
    children()
  </ul>
}

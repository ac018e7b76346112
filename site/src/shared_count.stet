// A count of shared days, in a ring that's full when all twelve weeks are shared.
import ../../share/shared_days { window_days }
import ../../src/access { Count }

pub view SharedCount(count: Count) {
  live days = if count is :exactly(days) { days } else { 0 }

  <div class="count">
    <div class="ring">
      <svg viewBox="0 0 40 40" aria-hidden="true">
        <circle cx="20" cy="20" r="18"/>
        <circle
          class="shared"
          cx="20"
          cy="20"
          r="18"
          pathLength={window_days}
          stroke-dasharray="{@days} {window_days}"
        />
      </svg>
      <strong>
        if count is :exactly(_) { {@days} } else { "?" }
      </strong>
    </div>
    <small>
      match count {
        :held_back => "back on Monday"
        :exactly(1) => "shared day"
        else => "shared days"
      }
    </small>
  </div>
}

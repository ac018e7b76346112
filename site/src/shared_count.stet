// A count of shared days, in a ring that's full when all twelve weeks are shared.
import ../../share/shared_days { window_days }

pub view SharedCount(days: Size?) {
  <div class="count">
    <div class="ring">
      <svg viewBox="0 0 40 40" aria-hidden="true">
        <circle cx="20" cy="20" r="18"/>
        <circle
          class="shared"
          cx="20"
          cy="20"
          r="18"
          pathLength={window_days}
          stroke-dasharray="{days else 0} {window_days}"
        />
      </svg>
      <strong>
        if days is some(count) { {count} } else { "?" }
      </strong>
    </div>
    <small>
      if days == 1 { "shared day" } else { "shared days" }
    </small>
  </div>
}

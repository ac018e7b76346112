// The two orders of the match cards, and the choice between them.
import ../../src/matches { Match }

pub table Order | title: Str {
  most_days     | "Most days"
  soonest       | "Soonest"
}

// `ranked` is as the server sends it, with the most days first. Ties keep that order.
pub fn Order.arrange(self, ranked: [Match]) -> List<Match> {
  match self {
    :most_days => ranked
    :soonest =>
      ranked.sorted_by(other => (other.next_day is none, other.next_day?.date.day_number() else 0))
  }
}

pub view OrderChoice(edit order: Order) {
  <div class="row">
    <div class="segmented" role="group" aria-label="Order">
      for choice in Order.all {
        <button type="button" aria-pressed={@order == choice} on.click={@order = choice}>
          {choice.title}
        </button>
      }
    </div>
  </div>
}

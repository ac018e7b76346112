// The two orders of the match cards, and the choice between them.
import ../../src/matches { Match }

pub table Order | title: Str {
  most_days     | "Most days"
  soonest       | "Soonest"
}

spec fn is_sooner(one: Match, other: Match) -> Bool {
  one.next_day is some(first) and (other.next_day is not some(second) or first.date < second.date)
}

// `ranked` is as the server sends it, with the most days first. Ties keep that order.
pub fn Order.arrange(self, ranked: [Match]) -> List<Match> {
  claim is_permutation(result, ranked)
  claim if self is :most_days { result == ranked }
  claim if self is :soonest {
    every i in 1..result.size { not is_sooner(result[i], result[i - 1]) }
  }

  claim if self is :soonest { keeps_ties(result, ranked, is_sooner) }

  match self {
    :most_days => ranked
    :soonest =>
      ranked.sorted_by(other => (other.next_day is none, other.next_day?.date.day_number() else 0))
  }
}

pub view OrderChoice(edit order: Order) {
  <div class="row">
    <div class="segmented" role="group" aria-label="Order">
      for choice in Order.all {
        <button type="button" aria-pressed={@order == choice} on.click={@order = choice}>
          {choice.title}
        </button>
      }
    </div>
  </div>
}

// What a shutdown would cost in water, and the dates on which it costs the least.
import ./calendar { Day, Span }
import ./model { Price }
import ./output { Outage, Schedule }

// How some dates stand against demand, which is all that ranking and labeling them needs. An
// approval is decided in obstacle.stet.
pub type Verdict = fits | demand_unknown | short

// `loss` is the additional water that's lost over all the days.
pub data Quote { days: Span, loss: Int, verdict: Verdict }

pub spec fn Quote.price(self) -> Price { Price { days: @days, loss: @loss, verdict: @verdict } }

data DayEffect { loss: Int, is_short: Bool, has_demand: Bool }

fn effect(schedule: Schedule, unit_id: Text, day: Day) -> DayEffect {
  (output, left) = schedule.output_before_and_after(unit_id, day)
  demand = schedule.demand.get(day)
  DayEffect {
    loss: output - left,
    is_short: demand is some(wanted) and left < wanted,
    has_demand: demand is not none,
  }
}

// What an outage does to each of its days.
fn effects(schedule: Schedule, outage: Outage) -> List<DayEffect> {
  claim result.size == outage.days.length()
  claim every i, it in result {
    day = outage.days.first + i
    it.loss == model.loss(schedule, day, outage.unit_id)
      and it.is_short == model.is_short(schedule, day, some(outage.unit_id))
      and it.has_demand == schedule.demand.has(day)
  }

  outage.days.days().map(day => effect(schedule, outage.unit_id, day))
}

fn add_up(days: Span, daily: [DayEffect]) -> Quote {
  verdict: Verdict = if daily.any(it => it.is_short) {
    :short
  } else if daily.all(it => it.has_demand) {
    :fits
  } else {
    :demand_unknown
  }

  Quote { days, loss: daily.sum(it => it.loss), verdict }
}

proof fn adds_up_to_price(schedule: Schedule, outage: Outage, daily: [DayEffect]) {
  spec (days, unit_id) = (outage.days, outage.unit_id)

  require daily.size == days.last - days.first + 1
  require every i, it in daily {
    it.loss == model.loss(schedule, days.first + i, unit_id)
      and it.is_short == model.is_short(schedule, days.first + i, some(unit_id))
      and it.has_demand == schedule.demand.has(days.first + i)
  }

  spec price = model.price(schedule, unit_id, days)
  claim price.loss == daily.sum(it => it.loss)
  claim (price.verdict == :short) == daily.any(it => it.is_short)
  claim if price.verdict != :short { (price.verdict == :fits) == daily.all(it => it.has_demand) }
}

pub fn quote(schedule: Schedule, outage: Outage) -> Quote {
  claim result.price() == model.price(schedule, outage.unit_id, outage.days)

  daily = effects(schedule, outage)
  proof adds_up_to_price(schedule, outage, daily)
  add_up(outage.days, daily)
}

// A quote for each start date on which a job of this length fits in the window, in order.
pub fn quotes_in(schedule: Schedule, unit_id: Str, length: Int, window: Span) -> List<Quote> {
  require length >= 1
  claim result.size == max(0, window.length() - length + 1)
  claim every i, offered in result { offered.days == Span.starting(window.first + i, length) }
  claim every offered in result {
    offered == quote(schedule, Outage { unit_id, days: offered.days })
  }

  claim every offered in result {
    offered.price() == model.price(schedule, unit_id, offered.days)
  }

  daily = effects(schedule, Outage { unit_id, days: window })
  List.filled_by(max(0, window.length() - length + 1), i => {
    days = Span.starting(window.first + i, length)
    add_up(days, daily[i..i + length])
  })
}

// The quote that loses the least water without falling short of demand.
pub fn cheapest(quotes: [Quote]) -> Quote? {
  claim (result is none) == every offered in quotes { offered.verdict == :short }
  claim if result is some(best) {
    quotes.has(best) and best.verdict != :short and every other in quotes {
      other.verdict == :short or best.price().is_as_good_as(other.price())
    }
  }

  quotes
    .filter(offered => offered.verdict != :short)
    .min_by(offered => (offered.loss, offered.verdict != :fits, offered.days.first))
}

// Whether these dates could be offered after those that have been chosen.
spec fn Quote.can_follow(self, chosen: [Quote]) -> Bool {
  @verdict != :short and every earlier in chosen {
    @days.last < earlier.days.first or earlier.days.last < @days.first
  }
}

// Up to `count` choices, the cheapest first. None overlap, or they'd all be much the same week.
pub fn suggestions(quotes: [Quote], count: Size) -> List<Quote> {
  claim if count > 0 { result.first() == cheapest(quotes) }
  claim every offered in result { offered.verdict != :short }

  // Each is the best of those that were left, and there are fewer than `count` only if none is.
  claim every i, offered in result { quotes.has(offered) and offered.can_follow(result[..i]) }
  claim every i, offered in result {
    every other in quotes {
      if other.can_follow(result[..i]) { offered.price().is_as_good_as(other.price()) }
    }
  }

  claim result.size == count
    or (result.size < count and every other in quotes { not other.can_follow(result) })

  var chosen = List<Quote>(), left = quotes.list()
  while chosen.size < count {
    invariant every other in quotes {
      if other.can_follow(chosen) { left.has(other) }
    }

    // Each choice was the best that was left when it was made.
    invariant every i, offered in chosen {
      every other in quotes {
        if other.can_follow(chosen[..i]) { offered.price().is_as_good_as(other.price()) }
      }
    }

    best = cheapest(left) else break
    left.retain(offered => not offered.days.overlaps(best.days))
    chosen.push(best)
  }

  chosen
}

// Counts the customers who are in none of a run's windows.
import ./crawl { Passes }
import ./service { Service, any_time }
import ./windows { Span }

// A run is for everyone if it was given neither date. `too_early` is only counted for such a run,
// and is the part of `outside_dates` that's from before its window.
pub data Census {
  is_for_everyone: Bool = true,
  outside_dates: Size = 0,
  without_dates: Size = 0,
  too_early: Size = 0,
}

// This comes before the crawl, so that the account has its numbers even if the service then stops
// answering.
pub fn count(edit api: Service, dates: Span, is_for_everyone: Bool, tries: Passes) -> Census {
  inside = api.count([dates])
  dated = api.count([any_time])
  outside_dates = max(dated - inside, 0)  // Some may be deleted between the two counts.
  without_dates = count_undated(edit api, dated, tries)

  var too_early: Size = 0
  if is_for_everyone and outside_dates > 0 {
    too_early = api.count([Span { first: any_time.first, last: dates.first - 1 }])
  }

  Census { is_for_everyone, outside_dates, without_dates, too_early }
}

// Counts everyone between two counts of those with dates, and tries again if those two differ.
fn count_undated(edit api: Service, dated_before: Size, tries: Passes) -> Size {
  everyone = api.count([])
  dated_after = api.count([any_time])
  if dated_after != dated_before and tries > 1 {
    return count_undated(edit api, dated_after, tries - 1)
  }

  undated(dated_before, everyone, dated_after)
}

fn undated(dated_before: Size, everyone: Size, dated_after: Size) -> Size {
  // `dated` is how many had dates when everyone was counted. With signups alone, or deletions
  // alone, that's between the other two counts, and none of them is taken to have no date.
  claim every dated in 0..everyone + 1 {
    if dated_before <= dated <= dated_after or dated_before >= dated >= dated_after {
      result <= everyone - dated
    }
  }

  // If nothing changed, nobody who has no date is overlooked.
  claim if dated_before == dated_after <= everyone { result == everyone - dated_before }

  max(everyone - max(dated_before, dated_after), 0)
}

// The words that waiting.stet's claims use, and a proof that compares two lines. None of this runs.
part of waiting

// Whether there's a space for everyone whom these standings put on the sheet, with nobody's share
// above their limit.
spec fn is_workable(
  line: [Terms],
  standings: [Standing],
  capacity: Capacity,
  rates: Rates,
) -> Bool {
  places = places_on_sheet(standings)
  standings.size == line.size and places.size <= capacity and every i in 0..places.size {
    if line[places[i]].limit is some(limit) {
      shares_of(quantities_at(line, places), capacity, rates)[i] <= limit
    }
  }
}

// What's true between any two steps.
spec fn is_in_progress(line: [Terms], standings: [Standing], capacity: Capacity) -> Bool {
  standings.size == line.size
    and count_on_sheet(standings) <= capacity
    and (count_on_sheet(standings) == capacity or not standings.has(:waiting(:full_sheet)))
    and every at in 0..line.size {
      if standings[at] is :waiting(:limit) { line[at].limit is not none }
    }
}

// Whether no order that was set aside could come back in this way.
spec fn none_can_rejoin(
  way: Rejoining,
  line: [Terms],
  standings: [Standing],
  capacity: Capacity,
  rates: Rates,
) -> Bool {
  every at in 0..standings.size {
    if standings[at] is :waiting(:limit) {
      not is_workable(line, joined(standings, at, way), capacity, rates)
    }
  }
}

// If nobody was waiting, new orders that have to wait take nobody off the sheet. The new ones are
// those from `first_new` on.
pub proof fn waiting_takes_nobody_off(
  line: [Terms],
  first_new: Size,
  capacity: Capacity,
  rates: Rates,
) {
  require first_new <= line.size
  claim if sort_out(line[..first_new], capacity, rates) returns before
      and sort_out(line, capacity, rates) returns after
      and before.waiting.is_empty()
      and after.on_sheet.all(at => at < first_new) {
    every at in 0..first_new { after.on_sheet.has(at) }
  }

  // Any earlier orders that waited would be the first that were set aside. With them all back the
  // sheet would be as it was before, so step 3 would have let them join.
  earlier = line[..first_new]
  if sort_out(earlier, capacity, rates) returns before
      and sort_out(line, capacity, rates) returns after
      and before.waiting.is_empty()
      and after.on_sheet.all(at => at < first_new) {
    (was, now) = (standings(earlier, capacity, rates), standings(line, capacity, rates))
    if now[..first_new].find_last_where(standing => standing is not :on_sheet) is some(last) {
      // There's a free space, so none of them waits for a full sheet.
      prove count_on_sheet(now[first_new..]) == 0
      prove count_on_sheet(now[..first_new]) < first_new

      restored = joined(now, last, :with_all_earlier)
      places_of_first(was, first_new)
      places_of_first(restored, first_new)
      prove identical(places_on_sheet(restored), places_on_sheet(was))
    }
  }
}

proof fn places_of_first(standings: [Standing], count: Size) {
  require count <= standings.size
  require every at in 0..standings.size { (standings[at] is :on_sheet) == (at < count) }
  claim places_on_sheet(standings).size == count
  claim every i in 0..count { places_on_sheet(standings)[i] == i }
}

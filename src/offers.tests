fn term_offers(seed: u64) -> List<Offer> { [2, 3, 4, 5, 6, 7, 8].map(week => for_week(seed, week)) }

test "a term offers all eight, two at a time, and none two weeks running" (seed: u64) {
  offers = term_offers(seed)
  expect Set.of(offers.flat_map(offer => [offer[0], offer[1]])).size == 8
  for at, offer in offers {
    expect offer[0] != offer[1]
    if at > 0 { expect not offer.any(it => offers[at - 1].has(it)) }
  }
}

test "any notice can be first or second in any week, except the two that give prep in week 8" {
  week = each(2..=8)
  place = each(0, 1)
  seen = Set.of(List.filled_by(200, seed => for_week(u64(seed), week)[place]))
  missing = Notice.all.filter(it => not seen.has(it)).map(it => it.title)
  expect missing.join(", ") == if week == 8 { "Student Teacher, Inspection" } else { "" }
}

test "each term has its own offers" {
  expect Set.of(List.filled_by(100, seed => term_offers(u64(seed)))).size == 100
}

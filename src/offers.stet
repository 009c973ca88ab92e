// Which two notices each copy room offers.
import random { Rng }
import ./goals { weeks_in_term }
import ./notice { Notice }

pub type Offer = [Notice; 2]

// Week 1 has no copy room before it.
pub const first_week = 2
const offers_in_term = weeks_in_term - first_week + 1

// The claims below share these names with the code, so this one says what they have to be.
claim first_week == 2 and weeks_in_term == 8 and offers_in_term == 7

// The deals come from stream 0. If the offers drew on it too, they'd change every term's deals.
const offer_stream = 1

// These give prep for the copy room after their week, and the last week has none.
const for_the_copy_room: List<Notice> = [:student_teacher, :inspection]

// Returns the notices that are offered for a week, counting from 1.
pub fn for_week(seed: u64, week: Int) -> Offer {
  require first_week <= week <= weeks_in_term
  claim result == for_term(seed)[week - first_week]

  for_term(seed)[week - first_week]
}

fn for_term(seed: u64) -> [Offer; offers_in_term] {
  claim every offer in result { offer[0] != offer[1] }
  claim every at in 1..offers_in_term { are_apart(result[at - 1], result[at]) }
  claim every wanted: Notice {
    any offer in result { offer.has(wanted) }
  }

  claim not result[weeks_in_term - first_week].has(:student_teacher)
    and not result[weeks_in_term - first_week].has(:inspection)

  // The first four offers go through all eight notices.
  var rng = random.stream(seed, offer_stream)
  two = pair_without([], edit rng)
  three = pair_without(two, edit rng)
  four = pair_without(two[..] + three[..], edit rng)
  five = pair_without(two[..] + three[..] + four[..], edit rng)
  proof has_all_eight(two, three, four, five)
  six = pair_without(five, edit rng)
  seven = pair_without(six, edit rng)
  eight = pair_without(seven[..] + for_the_copy_room, edit rng)
  [two, three, four, five, six, seven, eight]
}

spec fn are_apart(one: Offer, other: Offer) -> Bool {
  not one.has(other[0]) and not one.has(other[1])
}

proof fn has_all_eight(a: Offer, b: Offer, c: Offer, d: Offer) {
  require [a, b, c, d].all(offer => offer[0] != offer[1])
  require are_apart(a, b), are_apart(a, c), are_apart(a, d)
  require are_apart(b, c), are_apart(b, d), are_apart(c, d)
  claim every wanted: Notice {
    a.has(wanted) or b.has(wanted) or c.has(wanted) or d.has(wanted)
  }

  pigeonhole_in_range([a[0], a[1], b[0], b[1], c[0], c[1], d[0], d[1]], it => Int(it), 0, 8)
}

fn pair_without(barred: [Notice], edit rng: Rng) -> Offer {
  claim result[0] != result[1] and not barred.has(result[0]) and not barred.has(result[1])

  first = one_without(barred, edit rng)
  [first, one_without(barred + [first], edit rng)]
}

fn one_without(barred: [Notice], edit rng: Rng) -> Notice {
  claim not barred.has(result)

  rng.choice(Notice.all.filter(it => not barred.has(it))) else panic("every notice is barred")
}

// Gives each place a subject of its own, or finds a group of places that has too few subjects.
// That one or the other can always be found is the hard half of Hall's theorem.
import ./grades { Grade, Subject }
import ./requirement { Place, accepts, fills, qualifies }

// A group of places has a Bool for each place, which says whether it's a member.
pub type Outcome = filled(List<Subject>) | short(List<Bool>)

// The subject in each place, or none where the place is still empty.
type Seating = List<Subject?>

// A place that could change to a subject.
data Move { place: Size, subject: Subject }

pub spec fn group_size(group: [Bool]) -> Int { range_list(0, group.size).count(p => group[p]) }

// The subject could fill some place in the group.
pub spec fn serves(places: [Place], group: [Bool], held: [Grade?], subject: Int) -> Bool {
  any p in 0..min(places.size, group.size) {
    group[p] and qualifies(places[p].minimums, held, subject)
  }
}

// The group has more places than the applicant has subjects for them.
pub spec fn is_short(places: [Place], group: [Bool], held: [Grade?]) -> Bool {
  group.size == places.size
    and range_list(0, held.size).count(s => serves(places, group, held, s)) < group_size(group)
}

pub fn fill(places: [Place], held: [Grade?]) -> Outcome {
  claim never panics
  claim terminates
  claim if result is :filled(chosen) { fills(places, held, chosen) }
  claim if result is :short(group) { is_short(places, group, held) }

  var seating: Seating = List.filled(places.size, none)
  for next in 0..places.size {
    match seat_next(places, held, seating, next) {
      :seated(fuller) => seating = fuller
      :stuck(group) => return :short(group)
    }
  }

  :filled(List.filled_by(places.size, p => seating[p] else panic("every place was seated")))
}

// The places before `end`, apart from `gap`, have different subjects that qualify for them. The
// other places are empty.
spec fn is_seated(
  places: [Place],
  held: [Grade?],
  seating: [Subject?],
  end: Int,
  gap: Int,
) -> Bool {
  seating.size == places.size
    and (every p in 0..seating.size { (seating[p] is not none) == (p < end and p != gap) })
    and (every p in 0..seating.size {
      if seating[p] is some(subject) { qualifies(places[p].minimums, held, subject) }
    })
    and every p in 0..seating.size {
      every q in 0..seating.size { p == q or seating[p] is none or seating[p] != seating[q] }
    }
}

type Progress = seated(Seating) | stuck(List<Bool>)

// Fills the place `next`, and moves subjects between the earlier places if that's needed.
//
// A place is "reached" once there's a way to fill all the others, up to and including `next`, which
// is kept in `ways`. If a reached place can take an unused subject, the work is done. If it can
// take another place's subject, that place is reached too. When neither is possible, the reached
// places have one subject fewer than they need.
fn seat_next(places: [Place], held: [Grade?], seating: Seating, next: Size) -> Progress {
  proved require next < places.size and is_seated(places, held, seating, next, next)
  claim never panics
  claim terminates
  claim if result is :seated(fuller) { is_seated(places, held, fuller, next + 1, next + 1) }
  claim if result is :stuck(group) { is_short(places, group, held) }

  var reached = List.filled(places.size, false)
  var ways = List.filled(places.size, List<Subject?>())
  ways[next] = seating
  reached[next] = true
  loop {
    invariant every p in next + 1..places.size { not reached[p] }
    invariant every p in 0..places.size {
      if reached[p] {
        is_seated(places, held, ways[p], next + 1, p) and only_moves(seating, ways[p], reached)
      }
    }

    decreases reached.count(is_reached => not is_reached)

    move = find_move(places, held, seating, reached) else {
      proof stuck_group_is_short(places, held, seating, reached, next)
      return :stuck(reached)
    }

    var way = copy ways[move.place]
    way[move.place] = move.subject
    loser = holder(seating, move.subject) else return :seated(way)
    way[loser] = none
    ways[loser] = way
    reached[loser] = true
  }
}

// `way` differs from `seating` only by moving subjects between the reached places.
spec fn only_moves(seating: [Subject?], way: [Subject?], reached: [Bool]) -> Bool {
  way.size == seating.size and reached.size == seating.size and every p in 0..way.size {
    if reached[p] { way[p] is none or seating.has(way[p]) } else { way[p] == seating[p] }
  }
}

fn holder(seating: [Subject?], subject: Subject) -> Size? {
  claim if result is some(p) { p < seating.size and seating[p] == subject }
  claim if result is none {
    every seated in seating { seated != subject }
  }

  for p, seated in seating {
    if seated == subject { return p }
  }

  none
}

// The subject is already in one of the reached places.
spec fn is_spent(seating: [Subject?], reached: [Bool], subject: Int) -> Bool {
  any p in 0..min(seating.size, reached.size) {
    reached[p] and seating[p] is some(seated) and seated == subject
  }
}

// Finds a subject that qualifies for a reached place, and is unused or in an unreached one.
fn find_move(places: [Place], held: [Grade?], seating: [Subject?], reached: [Bool]) -> Move? {
  proved require seating.size == places.size and reached.size == places.size
  claim if result is some(move) {
    move.place < places.size
      and reached[move.place]
      and qualifies(places[move.place].minimums, held, move.subject)
      and not is_spent(seating, reached, move.subject)
  }

  claim if result is none {
    every s in 0..held.size {
      if serves(places, reached, held, s) { is_spent(seating, reached, s) }
    }
  }

  for subject in 0..held.size {
    if any p in 0..places.size { reached[p] and seating[p] == subject } { continue }
    for p, place in places {
      if reached[p] and accepts(place.minimums, held, subject) { return Move { place: p, subject } }
    }
  }

  none
}

// Every subject that serves the group is already in one of its places, and one of those is empty.
proof fn stuck_group_is_short(
  places: [Place],
  held: [Grade?],
  seating: [Subject?],
  group: [Bool],
  empty: Int,
) {
  require seating.size == places.size, group.size == places.size
  require 0 <= empty < places.size, group[empty], seating[empty] is none
  require every s in 0..held.size {
    if serves(places, group, held, s) { is_spent(seating, group, s) }
  }

  claim is_short(places, group, held)

  serving = range_list(0, held.size).filter(s => serves(places, group, held, s))
  occupied = range_list(0, group.size).filter(p => group[p] and p != empty)
  subjects = occupied.map(p => Int(seating[p] else 0))
  prove every s in serving { subjects.has(s) }
  pigeonhole(serving, s => s, subjects)
  count_differs_at(range_list(0, group.size), empty, p => group[p], p => group[p] and p != empty)
}

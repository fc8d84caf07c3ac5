// What a course asks for, and what it means to meet that. The spec functions here are the
// definitions that the rest of the program is proved against.
import ./grades { Grade, Subject, meets }

// As many subjects as one sitting holds. The work of compiling doubles with each place.
pub const max_places = 9

// A place is filled by one subject. "Two sciences" is two places with the same minimums.
pub data Place { minimums: List<Grade?> }

pub data Requirement { subject_count: Size, places: List<Place> }
  where places.size <= max_places, every place in places { place.minimums.size == subject_count }

// The subject is on the list, and the applicant holds it at the list's grade or better.
pub spec fn qualifies(minimums: [Grade?], held: [Grade?], subject: Int) -> Bool {
  0 <= subject < minimums.size and subject < held.size and meets(held[subject], minimums[subject])
}

// Each place p is filled by the subject chosen[p], and no subject is used twice.
pub spec fn fills(places: [Place], held: [Grade?], chosen: [Subject]) -> Bool {
  chosen.size == places.size
    and (every p in 0..places.size { qualifies(places[p].minimums, held, chosen[p]) })
    and chosen.all_distinct(subject => subject)
}

pub spec fn can_fill(places: [Place], held: [Grade?]) -> Bool {
  any chosen: List<Subject> { fills(places, held, chosen) }
}

pub fn accepts(minimums: [Grade?], held: [Grade?], subject: Subject) -> Bool {
  claim result == qualifies(minimums, held, subject)

  subject < minimums.size and subject < held.size and meets(held[subject], minimums[subject])
}

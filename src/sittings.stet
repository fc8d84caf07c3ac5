// An applicant's sittings, and which of them to use for a course that limits their number.
import ./checklist { can_enter }
import ./grades { Result }
import ./requirement { Place, Requirement }

pub data Sitting { name: Text, results: List<Result> }

// The most sittings that a course accepts.
pub type Limit = Int where 1 <= it <= 3

// The positions of some of an applicant's sittings.
pub type Choice = List<Size>

// At least one of `count` sittings, each of them once, in the file's order.
pub spec fn is_choice(choice: [Size], count: Int) -> Bool {
  choice.size > 0
    and (every at in choice { at < count })
    and every i in 1..choice.size { choice[i - 1] < choice[i] }
}

// Where two choices first differ, `a` has the earlier sitting.
pub spec fn is_earlier(a: [Size], b: [Size]) -> Bool {
  any i in 0..min(a.size, b.size) {
    a[i] < b[i] and every j in 0..i { a[j] == b[j] }
  }
}

// The results in these sittings can fill the places.
pub spec fn will_do(places: [Place], sittings: [Sitting], choice: [Size]) -> Bool {
  can_enter(places, choice.flat_map(at => if at < sittings.size {
    sittings[at].results[..]
  } else {
    []
  }))
}

pub spec fn is_within_limit(places: [Place], sittings: [Sitting], limit: Int) -> Bool {
  any choice: Choice {
    is_choice(choice, sittings.size) and choice.size <= limit and will_do(places, sittings, choice)
  }
}

// The rule for entry. With no limit, all the sittings count together.
pub spec fn is_admitted(places: [Place], sittings: [Sitting], limit: Limit?) -> Bool {
  match limit {
    some(most) => is_within_limit(places, sittings, most)
    none => can_enter(places, sittings.flat_map(sitting => sitting.results))
  }
}

// Returns every result from every sitting, so a subject may be there more than once.
pub fn all_results(sittings: [Sitting]) -> List<Result> {
  sittings.flat_map(sitting => sitting.results)
}

pub fn chosen_results(sittings: [Sitting], choice: [Size]) -> List<Result> {
  choice.flat_map(at => sittings[at].results)
}

// Returns every choice of exactly `size` out of `count` sittings, the earliest first.
pub fn choices(count: Size, size: Limit) -> List<Choice> {
  claim every choice in result { is_choice(choice, count) and choice.size == size }
  claim every choice: Choice {
    if is_choice(choice, count) and choice.size == size { result.has(choice) }
  }

  claim every j in 0..result.size {
    every i in 0..j { is_earlier(result[i], result[j]) }
  }

  if size == 1 { return List.filled_by(count, at => [at]) }

  var longer = List<Choice>()
  for start in choices(count, size - 1) {
    for at in start[start.size - 1] + 1..count { longer.push(start + [at]) }
  }

  longer
}

// Returns the fewest sittings that fill the places, or none if that takes more than the limit.
pub fn fewest(requirement: Requirement, sittings: [Sitting], limit: Limit) -> Choice? {
  // Nobody is passed on more sittings than the limit.
  claim if result is some(choice) {
    is_choice(choice, sittings.size)
      and choice.size <= limit
      and will_do(requirement.places, sittings, choice)
  }

  // Nobody is rejected if an allowed choice fills the places.
  claim if result is none { not is_within_limit(requirement.places, sittings, limit) }

  // No smaller choice would do, and no earlier one of the same size.
  claim if result is some(choice) {
    every other: Choice {
      if is_choice(other, sittings.size) and will_do(requirement.places, sittings, other) {
        choice.size < other.size or (choice.size == other.size and not is_earlier(other, choice))
      }
    }
  }

  // There's no need to try each choice for someone who fails with every sitting.
  if not checklist.admits(requirement, all_results(sittings)) { return none }

  for size in 1..limit + 1 {
    for choice in choices(sittings.size, size) {
      if checklist.admits(requirement, chosen_results(sittings, choice)) { return choice }
    }
  }

  none
}

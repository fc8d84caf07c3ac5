// An applicant's sittings, and which of them to use for a course that limits their number.
import ./checklist { can_enter }
import ./grades { Result }
import ./requirement { Place, Requirement }

pub data Sitting { name: Text, results: List<Result> }

// The most sittings that a course accepts.
pub type Limit = Int where 1 <= it <= 3

// The positions of some of an applicant's sittings.
pub type Choice = List<Size>

// At least one of `count` sittings, each of them once, in the file's order.
pub spec fn is_choice(choice: [Size], count: Int) -> Bool {
  choice.size > 0
    and (every at in choice { at < count })
    and every i in 1..choice.size { choice[i - 1] < choice[i] }
}

// Where two choices first differ, `a` has the earlier sitting.
pub spec fn is_earlier(a: [Size], b: [Size]) -> Bool {
  any i in 0..min(a.size, b.size) {
    a[i] < b[i] and every j in 0..i { a[j] == b[j] }
  }
}

pub spec fn are_in_order(choices: [Choice]) -> Bool {
  every j in 0..choices.size {
    every i in 0..j { is_earlier(choices[i], choices[j]) }
  }
}

// The results in these sittings can fill the places.
pub spec fn will_do(places: [Place], sittings: [Sitting], choice: [Size]) -> Bool {
  can_enter(places, choice.flat_map(at => if at < sittings.size {
    sittings[at].results[..]
  } else {
    []
  }))
}

pub spec fn is_within_limit(places: [Place], sittings: [Sitting], limit: Int) -> Bool {
  any choice: Choice {
    is_choice(choice, sittings.size) and choice.size <= limit and will_do(places, sittings, choice)
  }
}

// The rule for entry. With no limit, all the sittings count together.
pub spec fn is_admitted(places: [Place], sittings: [Sitting], limit: Limit?) -> Bool {
  match limit {
    some(most) => is_within_limit(places, sittings, most)
    none => can_enter(places, sittings.flat_map(sitting => sitting.results))
  }
}

// Returns every result from every sitting, so a subject may be there more than once.
pub fn all_results(sittings: [Sitting]) -> List<Result> {
  sittings.flat_map(sitting => sitting.results)
}

pub fn chosen_results(sittings: [Sitting], choice: [Size]) -> List<Result> {
  // The claims about wording rely on this having those sittings' results, and no others.
  claim every each: Result {
    result.has(each) == any at in choice { at < sittings.size and sittings[at].results.has(each) }
  }

  choice.flat_map(at => sittings[at].results)
}

// Returns every choice of exactly `size` out of `count` sittings, the earliest first.
pub fn choices(count: Size, size: Limit) -> List<Choice> {
  claim every choice in result { is_choice(choice, count) and choice.size == size }
  claim every choice: Choice {
    if is_choice(choice, count) and choice.size == size { result.has(choice) }
  }

  claim are_in_order(result)
  claim never panics except ["deep recursion"]
  claim terminates

  if size == 1 { return List.filled_by(count, at => [at]) }

  starts = choices(count, size - 1)
  var longer = List<Choice>()
  for s, start in starts {
    // Whatever is added later will come after all that's here.
    invariant every choice in longer {
      every later in s..starts.size { is_earlier(choice, starts[later]) }
    }

    // Nothing is missing that begins with one of the earlier starts.
    invariant every choice: Choice {
      if is_choice(choice, count)
          and choice.size == size
          and (any k in 0..s { starts[k] == choice[..size - 1] }) {
        longer.has(choice)
      }
    }

    longer.append(extensions(start, count))
  }

  prove every choice: Choice {
    if is_choice(choice, count) and choice.size == size { longer.has(choice) }
  } by {
    if is_choice(choice, count) and choice.size == size { prove starts.has(choice[..size - 1]) }
  }

  longer
}

// Returns each choice that adds one later sitting to `start`.
fn extensions(start: Choice, count: Size) -> List<Choice> {
  proved require is_choice(start, count)
  claim every choice in result {
    is_choice(choice, count) and choice.size == start.size + 1 and choice[..start.size] == start
  }

  claim every choice: Choice {
    if is_choice(choice, count)
        and choice.size == start.size + 1
        and choice[..start.size] == start {
      result.has(choice)
    }
  }

  claim are_in_order(result)

  next = start[start.size - 1] + 1
  List.filled_by(count - next, skipped => start + [next + skipped])
}

// Returns the fewest sittings that fill the places, or none if no choice within the limit does.
pub fn fewest(requirement: Requirement, sittings: [Sitting], limit: Limit) -> Choice? {
  require sittings.all(
    sitting => sitting.results.all(each => each.subject < requirement.subject_count)
  )
  claim never panics except ["deep recursion"]
  claim terminates

  // Nobody is passed on more sittings than the limit.
  claim if result is some(choice) {
    is_choice(choice, sittings.size)
      and choice.size <= limit
      and will_do(requirement.places, sittings, choice)
  }

  // Nobody is rejected if an allowed choice fills the places.
  claim if result is none { not is_within_limit(requirement.places, sittings, limit) }

  // No smaller choice would do, and no earlier one of the same size.
  claim if result is some(choice) {
    every other: Choice {
      if is_choice(other, sittings.size) and will_do(requirement.places, sittings, other) {
        choice.size < other.size or (choice.size == other.size and not is_earlier(other, choice))
      }
    }
  }

  for size in 1..limit + 1 {
    for choice in choices(sittings.size, size) {
      if checklist.admits(requirement, chosen_results(sittings, choice)) { return choice }
    }
  }

  none
}

// A limit costs nothing to an applicant who has no more sittings than it allows.
pub proof fn limit_spares_few_sittings(places: [Place], sittings: [Sitting], limit: Limit) {
  claim if 1 <= sittings.size <= limit {
    is_admitted(places, sittings, limit) == is_admitted(places, sittings, none)
  }

  if sittings.size == 1 {
    prove will_do(places, sittings, [0]) == is_admitted(places, sittings, none)
  }

  if sittings.size == 2 {
    prove will_do(places, sittings, [0, 1]) == is_admitted(places, sittings, none)
  }

  if sittings.size == 3 {
    prove will_do(places, sittings, [0, 1, 2]) == is_admitted(places, sittings, none)
  }
}

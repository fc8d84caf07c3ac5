// An applicant's sittings, and which of them to use for a course that limits their number.
import ./grades { Result }

pub data Sitting { name: Text, results: List<Result> }

// Returns every result from every sitting, so a subject may be there more than once.
pub fn all_results(sittings: [Sitting]) -> List<Result> {
  sittings.flat_map(sitting => sitting.results)
}

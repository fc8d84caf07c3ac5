// Plays a clerk who has only the printed page. The proofs stop at the data, so these tests cover
// reading the files and wording the output.
import server/scenarios { run_command }
import ./grades { Grade }
import ./main as program
import ./model { Level, Row, grade_of, model_admits }
import ./requirement { Place }

const names: List<Text> = ["Maths", "Physics", "Fine Art", "Yoruba", "Civic Education"]

type Count = Int where 1 <= it <= 2
type Minimum = Level where it is not :absent
data Line { count: Count, minimum: Minimum, listed: [Bool; 5] } where listed.has(true)
type Lines = List<Line> where 1 <= it.size <= 4

fn label_of(level: Level) -> Text { grade_of(level)?.label else "F9" }

fn courses_file(lines: [Line]) -> Text {
  var text = "subjects: {names.join(", ")}\ncourse: X\n"
  for line in lines {
    listed = names.filter(name => names.find(name) is some(s) and line.listed[s])
    text.add("{line.count} at {label_of(line.minimum)}: {listed.join(", ")}\n")
  }

  text
}

fn applicants_file(sittings: [Row]) -> Text {
  var text = "applicant: A\n"
  for at, sitting in sittings {
    results = List.filled_by(5, s => "{names[s]} {label_of(sitting.levels[s])}")
    text.add("Sitting {at}: {results.join(", ")}\n")
  }

  text
}

fn places_in(lines: [Line]) -> List<Place> {
  lines.flat_map(line => {
    minimums = line.listed.map(is_listed => if is_listed { grade_of(line.minimum) } else { none })
    List.filled(line.count, Place { minimums })
  })
}

// Returns a "Fails test" line for each box that can't be ticked. `best` is in the order of `names`.
fn apply_page(page: Str, best: [Level]) -> List<Text> {
  var failures = List<Text>()
  for box in page.replace(",\n        ", ", ").split_text("[ ] Test ").list()[1..] {
    rows = box.trim().lines()
    [number, "at", "least", need, "from", "this", "list"] =
      rows[0].words().list() else panic("a box begins with its number and its count")
    var count = 0
    for row in rows[1..] {
      (label, some(list)) = row.trim().cut(':') else panic("a row has a grade and a list")
      for name in list.split(',') {
        subject = names.find(name.trim()) else panic("a list has only subjects")
        if label_of(best[subject]) <= label[..2] { count += 1 }
      }
    }

    if count < (need.to_int() else panic("a count is a number")) {
      failures.push("Fails test {number} needs at least {need} from this list, and has {count}")
    }
  }

  failures
}

test "the printed checklist and the explanation both agree with the model" (
  lines: Lines,
  first: Row,
  second: Row,
) with scenarios {
  places = places_in(lines)
  best = List.filled_by(5, s => Level.all[max(Int(first.levels[s]), Int(second.levels[s]))])
  files = [
    ("courses", courses_file(lines).into_bytes()),
    ("applicants", applicants_file([first, second]).into_bytes()),
  ]
  scenarios.run(program.main, autostart: false, files: files.map(f => (f.0, f.1[..])), () => {
    checklist = run_command("checklist courses")
    if not model_admits(places, List.filled(5, some(Grade.a1))) {
      expect checklist.exit_code == 2 and checklist.stderr.contains("nobody could enter")
      return
    }

    failures = apply_page(checklist.stdout, best)
    expect failures.is_empty() == model_admits(places, best.map(level => grade_of(level)))

    explained =
      run_command("explain courses applicants").stdout.lines().map(line => "{line.trim()}")
    expect explained.has(if failures.is_empty() { "X: passes" } else { "X: rejected" })
    expect explained.filter(line => line.starts_with("Fails")) == failures
  })
}

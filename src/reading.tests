// Reads whole files that are drawn at random, as they are and with one slip of the keyboard. An
// example that's written by hand goes in the tests of the module that reads it.
import random { Rng }
import ./applicants
import ./courses
import ./drawn { Intake, one_of }
import ./grades { Grade }
import ./statements { Mistake }

fn expect_courses(catalog: courses.Catalog, intake: Intake) {
  expect catalog.subjects == intake.subjects
  expect catalog.courses.map(course => (course.name, course.requirement.places))
    == intake.courses.map(course => (course.name, course.places()))
  for c, course in intake.courses { expect catalog.courses[c].limit == course.limit }
}

test "drawn files are read as they were meant" (seed: u64) {
  intake = drawn.draw(seed)
  if intake.has_impossible_course() {
    expect courses.read(intake.courses_file) fails mistake
      and mistake.message.starts_with("nobody could enter")
    return
  }

  catalog = courses.read(intake.courses_file)
  expect_courses(catalog, intake)
  expect applicants.read(intake.applicants_file, catalog).map(each => (each.name, each.sittings))
    == intake.applicants.map(each => (each.name, each.sittings))
}

// Returns a copy of the file for each line that `change` alters, other than the comments.
fn with_each_line(file: Str, change: fn(Str) -> Text) -> List<Text> {
  lines = file.lines().map(line => "{line}")
  var copies = List<Text>()
  for at, line in lines {
    var changed = copy lines
    changed[at] = change(line)
    if changed[at] != line and not line.trim().starts_with("#") { copies.push(changed.join("\n")) }
  }

  copies
}

// Returns a copy of the file for each statement but the first, where `join` has put it on the end
// of the line before. The comments are left out.
fn with_each_join(file: Str, join: fn(Str, Str) -> Text) -> List<Text> {
  lines = file.lines()
    .map(line => "{line.trim()}")
    .filter(line => not line.is_empty() and not line.starts_with("#"))
  var copies = List<Text>()
  for at in 1..lines.size {
    if not lines[at].has(':') { continue }
    var changed = copy lines
    changed[at - 1] = join(lines[at - 1], lines[at])
    _ = changed.remove(at)
    copies.push(changed.join("\n"))
  }

  copies
}

// A slip under "subjects:" only makes another subject, since that's where they're spelled. So it
// needn't be refused, unless it would lose a limit or a line with its colon there.
fn is_slip_among_subjects(file: Str, intake: Intake) -> Bool {
  changed = statements.read(file) catch _ { return false }
  listed = changed[0]
  if listed.body.lower_ascii().contains("sittings") or listed.body.has(':') { return false }

  subjects = listed.items() catch _ { return false }
  subjects.join(",") != intake.subjects.join(",")
}

fn has_lists_run_together(file: Str) -> Bool {
  file.lines().any(line => line.cut(':').0.count("List") == 2)
}

fn expect_refusals(intake: Intake, damaged: fn(Str) -> List<Text>) {
  if intake.has_impossible_course() { return }
  catalog = courses.read(intake.courses_file)
  for file in damaged(intake.applicants_file) {
    expect applicants.read(file, catalog) fails Mistake { .. }
  }

  for file in damaged(intake.courses_file) {
    if is_slip_among_subjects(file, intake) { continue }

    // Two lists that run together only make a third, which does no harm if neither was used.
    if has_lists_run_together(file) and courses.read(file) returns changed {
      expect_courses(changed, intake)
      continue
    }

    expect courses.read(file) fails Mistake { .. }
  }
}

test "a file is refused if any line loses its colon" (seed: u64) {
  expect_refusals(drawn.draw(seed), file => with_each_line(file, line => line.replace(":", " ")))
}

// Whichever name the second statement lands in, accepting the file would lose what it says.
test "a file is refused if two statements share a line" (seed: u64, keeps_colon: Bool) {
  gap = each(" ", ",", "; ")
  expect_refusals(drawn.draw(seed), file => with_each_join(file, (first, second) => {
    if keeps_colon { first + gap + second } else { first.replace(":", " ") + gap + second }
  }))
}

test "a file is refused if the last subject or grade on any line is misspelled" (seed: u64) {
  expect_refusals(drawn.draw(seed), file => with_each_line(file, line => {
    is_heading = ["course", "applicant"].any(word => line.trim().lower_ascii().starts_with(word))
    if is_heading or line.is_blank() { return line }
    if line.trim_end().strip_suffix(",") is some(rest) { "{rest}x," } else { "{line.trim_end()}x" }
  }))
}

// Returns two copies of the file for each line that isn't blank or a comment. One has the remark
// before the line's first colon, and the other after its last word.
fn with_each_remark(file: Str, remark: Str) -> List<Text> {
  in_heads = with_each_line(file, line => {
    (head, some(body)) = line.cut(':') else return line
    "{head}{remark}:{body}"
  })

  in_heads + with_each_line(file, line => {
    if line.is_blank() { return line }
    if line.trim_end().strip_suffix(",") is some(rest) { "{rest}{remark}," } else { line + remark }
  })
}

// Sets the words off from what's around them, in one of the ways that people do.
fn set_off(edit rng: Rng, words: Str) -> Text {
  before = one_of(edit rng, [" ", ", ", "; ", ". ", " (", "[", " - ", "/", "_", "—", " “"])
  before + words + one_of(edit rng, [" ", ".", ")", "]", ";", "*", "”"])
}

// Wherever it landed, accepting the file would pass people on more sittings than were meant.
test "a file is refused if a limit is typed onto another line, in any words" (seed: u64) {
  intake = drawn.draw(seed)
  var rng = random.new(seed)
  word = one_of(edit rng, ["sittings", "sitting", "Sittings", "SITTING", "sit\u{ad}ting(s)"])
  most = one_of(edit rng, ["1", "2", "4", "two", "at most 3"])
  gap = one_of(edit rng, ["", " ", ": ", " = ", "-", " allowed "])
  limit = if rng.chance(0.5) { word + gap + most } else { most + gap + word }
  for file in with_each_remark(intake.courses_file, set_off(edit rng, limit)) {
    expect courses.read(file) fails Mistake { .. }
  }
}

// Its colon still gives the second line away when its words don't.
test "a file is refused if one line is typed onto another, however it's misspelled" (seed: u64) {
  intake = drawn.draw(seed)
  if intake.has_impossible_course() { return }
  var rng = random.new(seed)
  lines = (intake.courses_file + intake.applicants_file).lines()
    .filter(line => line.has(':') and not line.has('#'))
    .map(line => "{line.trim()}")
  stray = one_of(edit rng, lines).replace(one_of(edit rng, ["a", "t", "C", " "]), "x")
  remark = set_off(edit rng, stray)
  for file in with_each_remark(intake.courses_file, remark) {
    expect courses.read(file) fails Mistake { .. }
  }

  catalog = courses.read(intake.courses_file)
  for file in with_each_line(intake.applicants_file, line => {
    if line.is_blank() { line } else { line + remark }
  }) {
    expect applicants.read(file, catalog) fails Mistake { .. }
  }
}

// Accepting the file would give one applicant's slips to the one before.
test "a file is refused if a mistyped heading runs into its first slip" (seed: u64) {
  intake = drawn.draw(seed)
  if intake.has_impossible_course() { return }
  var rng = random.new(seed)
  before = one_of(edit rng, ["", "", "2. ", "next ", "x"])
  colon = one_of(edit rng, ["", " ", ";", ",", ".", "-", "=", "s ", "\u{ff1a}"])
  word = one_of(edit rng, ["applicant", "Applicant", "APPLI\u{200b}CANT"])
  file = "{intake.applicants_file}{before}{word}{colon}Ada Obi NABTEB: {intake.subjects[0]} A1"
  expect applicants.read(file, courses.read(intake.courses_file)) fails Mistake { .. }
}

// Wherever it landed, accepting the file could cost the applicant a place.
test "a file is refused if a misspelled subject's result is typed onto any line" (seed: u64) {
  intake = drawn.draw(seed)
  if intake.has_impossible_course() { return }
  var rng = random.new(seed)
  subject = one_of(edit rng, intake.subjects) + one_of(edit rng, ["x", "s", "-", " ("])
  grade = Grade.all[rng.below(9)]
  result = subject + one_of(edit rng, [" ", "=", "\u{a0}"]) + each(grade.label, grade.name)
  catalog = courses.read(intake.courses_file)
  for file in with_each_remark(intake.applicants_file, set_off(edit rng, result)) {
    expect applicants.read(file, catalog) fails Mistake { .. }
  }
}

test "a file is refused if any text at all runs on into a slip after a comma" (
  seed: u64,
  mistyped: Text,
) {
  intake = drawn.draw(seed)
  if intake.has_impossible_course() { return }
  result = intake.subjects[0] + mistyped.replace("\n", " ").replace(":", " ")
  file = "{intake.applicants_file}{result}, NABTEB: {intake.subjects[0]} A1"
  expect applicants.read(file, courses.read(intake.courses_file)) fails Mistake { .. }
}

// Only # makes a comment, so whoever strikes out a line in another way has to be told.
test "a file is refused if a line is struck out with other marks, or loses its head" (seed: u64) {
  intake = drawn.draw(seed)
  if intake.has_impossible_course() { return }
  var rng = random.new(seed)
  marks = `!"$%&'()*+,-./:;<=>?@[\]^_{|}~–—•×✗“＃`.char_list()
  mark = "{marks[rng.below(marks.size)]}".repeat(rng.between(1, 3)) + one_of(edit rng, ["", " "])
  struck_out = with_each_line(intake.applicants_file, line => {
    if line.is_blank() { line } else { mark + line }
  })

  headless = with_each_line(intake.applicants_file, line => line[line.find(':') else 0..])
  catalog = courses.read(intake.courses_file)
  for file in struck_out + headless { expect applicants.read(file, catalog) fails Mistake { .. } }
}

// Nobody can see these, so nobody could be expected to take them out.
const invisibles: List<Char> = [
  '\u{ad}', '\u{34f}', '\u{200b}', '\u{200c}', '\u{200d}', '\u{2060}', '\u{fe0f}', '\u{feff}',
]

test "a file is read as it looks, wherever it has invisible characters" (seed: u64) {
  intake = drawn.draw(seed)
  file = each(intake.courses_file, intake.applicants_file)
  var rng = random.new(seed), pasted = ""
  for char in file.chars {
    while rng.chance(0.1) { pasted.push_char(invisibles[rng.below(invisibles.size)]) }
    pasted.push_char(char)
  }

  expect statements.read(pasted) == statements.read(file)
}

// Reads the file of subjects, named lists and courses. README.md describes its format.
import ./grades { Grade, Subject, minimum_named }
import ./hall
import ./matching
import ./name_rules { is_subject_list_or_course_key }
import ./requirement { Place, Requirement, can_fill, max_places }
import ./sections { Section, sections_of }
import ./sittings { Limit }
import ./statements { Mistake, Statement, key }

// A subject's number is its position in `subjects`.
pub type Catalog {
  pub readonly subjects: List<Text> = [],
  pub readonly courses: List<Course> = [],
  meanings: Meanings = Map(),
}
  // A subject's name stands for that subject, and no other name does.
  claim every subject, name in @subjects { @meanings.get(key(name)) == :subject(subject) }
  claim every name_key, meaning in @meanings {
    if meaning is :subject(subject) {
      subject < @subjects.size and key(@subjects[subject]) == name_key
    }
  }

  // No subject, list or course has a name that could hide a limit or another line.
  claim every name_key, _ in @meanings { is_subject_list_or_course_key(name_key) }
  claim every course in @courses { is_subject_list_or_course_key(key(course.name)) }

type Meanings = Map<Text, Meaning>  // by the key of each name
type Meaning = subject(Subject) | list(List<Subject>)

// sources[p] is the statement that asked for place p. `limit` is none if any number of sittings
// will do.
pub data Course { name: Text, requirement: Requirement, sources: List<Statement>, limit: Limit? }

pub fn read(text: Str) -> Catalog {
  // The subjects and the lists are the ones that the top of the file gives.
  claim if succeeds {
    sections_of(statements.read(text), "course") returns sections
      and are_defined_by(result.subjects, result.meanings, without_limits(sections.preamble))
  }

  // Each section of the file gives one course, whose places are the ones that its lines ask for.
  claim if succeeds {
    sections_of(statements.read(text), "course") returns sections
      and result.courses.size == sections.named.size
      and every at, section in sections.named {
        is_course_of(result.courses[at], section, result.meanings, result.subjects.size)
      }
  }

  // A course has its own limit on sittings, or else the general one, or else none.
  claim if succeeds {
    sections_of(statements.read(text), "course") returns sections
      and result.courses.size == sections.named.size
      and any general: Limit? {
        is_limit_in(sections.preamble, general, none) and every at, section in sections.named {
          is_limit_in(section.contents, result.courses[at].limit, general)
        }
      }
  }

  // No course takes a limit that looks as if it were meant for the next one.
  claim if succeeds {
    sections_of(statements.read(text), "course") returns sections
      and every section in sections.named { not has_stray_limit(section, text.lines()) }
  }

  sections = sections_of(statements.read(text), "course")
  definitions = sections.preamble.filter(statement => not is_limit(statement))
  first = definitions.first()
    else fail Mistake { line: 1, message: `the file must begin with "subjects:"` }
  if key(first.head) != "subjects" { fail first.mistake(`the file must begin with "subjects:"`) }

  var catalog = Catalog {}
  catalog.add_subjects(first)
  for at, statement in definitions[1..] {
    // A name is never defined twice, so a later list can't change what an earlier one means.
    invariant are_defined_by(catalog.subjects, catalog.meanings, definitions[..at + 1])

    catalog.add_list(statement, proof_only(definitions[..at + 1]))
  }

  general = read_limit(sections.preamble, none)
  if sections.named.is_empty() { fail first.mistake(`no "course:" follows the subjects`) }
  catalog.courses = sections.named.map(section => catalog.read_course(section, general))
  lines = text.lines()
  for section in sections.named { refuse_stray_limit(section, lines) }
  catalog
}

// The first statement has the subjects, and each of the others defines a list. There are no other
// lists but "any subject".
spec fn are_defined_by(subjects: [Text], meanings: Meanings, preamble: [Statement]) -> Bool {
  preamble.size > 0
    and preamble[0].items() returns items
    and subjects == items
    and meanings.get(key("any subject")) is some(:list(all))
    and all == range_list(0, subjects.size)
    and (every at in 1..preamble.size { is_list_of(meanings, preamble[at]) })
    and every name_key, meaning in meanings {
      meaning is :subject(_)
        or name_key == key("any subject")
        or any at in 1..preamble.size { is_key_of_list(name_key, preamble[at]) }
    }
}

spec fn is_key_of_list(name_key: Str, statement: Statement) -> Bool {
  statement.head.cut(' ') is (_, some(name)) and key(name) == name_key
}

spec fn is_list_of(meanings: Meanings, statement: Statement) -> Bool {
  statement.head.cut(' ') is (_, some(name))
    and meanings.get(key(name)) is some(:list(members))
    and is_known(meanings, statement)
    and every subject: Subject { members.has(subject) == names(meanings, statement, subject) }
}

// Each of the statement's items is the name of a subject or a list.
spec fn is_known(meanings: Meanings, statement: Statement) -> Bool {
  statement.items() returns items and every item in items { meanings.has(key(item)) }
}

// One of the statement's items is this subject, or a list that has it.
spec fn names(meanings: Meanings, statement: Statement, subject: Int) -> Bool {
  statement.items() returns items and any item in items { covers(meanings.get(key(item)), subject) }
}

spec fn covers(meaning: Meaning?, subject: Int) -> Bool {
  match meaning {
    some(:subject(only)) => only == subject
    some(:list(members)) => members.has(subject)
    none => false
  }
}

spec fn is_course_of(
  course: Course,
  section: Section,
  meanings: Meanings,
  subject_count: Int,
) -> Bool {
  course.name == section.heading.body
    and course.requirement.subject_count == subject_count
    and course.sources == sources_of(without_limits(section.contents))
    and course.requirement.places.size == course.sources.size
    and (every line in without_limits(section.contents) { count_in(line) >= 1 })
    and (any held: List<Grade?> { can_fill(course.requirement.places, held) })
    and every p, place in course.requirement.places {
      is_place_of(place, course.sources[p], meanings)
    }
}

// Repeats each of a course's lines as many times as the number that it begins with.
spec fn sources_of(lines: [Statement]) -> [Statement] {
  lines.flat_map(line => range_list(0, count_in(line)).map(_ => line))
}

// The place accepts the subjects that the line names, at the line's grade, and no others.
spec fn is_place_of(place: Place, line: Statement, meanings: Meanings) -> Bool {
  is_known(meanings, line) and every subject, minimum in place.minimums {
    match minimum {
      some(grade) => names(meanings, line, subject) and is_minimum_in(line, grade)
      none => not names(meanings, line, subject)
    }
  }
}

spec fn count_in(line: Statement) -> Int {
  [digits, _, _] = line.head.lower_ascii().word_list() else return 0
  parsed_int(digits) else 0
}

spec fn is_minimum_in(line: Statement, grade: Grade) -> Bool {
  [_, _, word] = line.head.lower_ascii().word_list() else return false
  (word == "credit" and grade.label == "C6")
    or (word == "pass" and grade.label == "E8")
    or word.lower_ascii() == grade.label.lower_ascii()
}

spec fn without_limits(lines: [Statement]) -> [Statement] {
  lines.filter(line => key(line.head) != "sittings")
}

// One of the lines states this limit and no other line states any, or else it's the inherited one.
spec fn is_limit_in(lines: [Statement], limit: Limit?, inherited: Limit?) -> Bool {
  stated = lines.filter(line => key(line.head) == "sittings")
  if stated.size == 0 { return limit == inherited }
  word = key(stated[0].body)
  stated.size == 1 and match limit {
    some(most) => word.size == 1 and Int(word[0]) - '0' == most
    none => word == "any"
  }
}

// The course's last line is a limit, and a blank line comes between it and the line before.
spec fn has_stray_limit(section: Section, lines: [Str]) -> Bool {
  [.., before, last] = ([section.heading] + section.contents) else return false
  key(last.head) == "sittings" and any at, line in lines {
    before.last_line < at + 1 < last.line and statements.is_blank(line)
  }
}

pub fn Catalog.subject_named(self, name: Str) -> Subject? {
  claim if result is some(subject) {
    subject < @subjects.size and key(@subjects[subject]) == key(name)
  }

  claim if result is none {
    every subject in @subjects { key(subject) != key(name) }
  }

  if @meanings.get(key(name)) is some(:subject(subject)) { subject } else { none }
}

fn Catalog.add_subjects(edit self, statement: Statement) {
  proved require @subjects.is_empty() and @meanings.is_empty()
  claim if succeeds { are_defined_by(@subjects, @meanings, [statement]) }

  for name in statement.items() {
    define(edit @meanings, statement, name, :subject(@subjects.size))
    @subjects.push(name)
  }

  all: List<Subject> = List.filled_by(@subjects.size, subject => subject)
  define(edit @meanings, statement, "any subject", :list(all))
}

fn Catalog.add_list(edit self, statement: Statement, earlier: ProofOnly<List<Statement>>) {
  proved require are_defined_by(@subjects, @meanings, earlier)
  claim if succeeds { are_defined_by(@subjects, @meanings, earlier + [statement]) }

  name = name_rules.list_name(statement)
  listed = @members(statement)
  define(edit @meanings, statement, name, :list(listed))
}

fn define(edit meanings: Meanings, statement: Statement, name: Str, take meaning: Meaning) {
  name_key = key(name)
  name_rules.check_subject_or_list(statement, name, is_taken: meanings.has(name_key))
  meanings[name_key] = meaning
}

// Returns the subjects that a statement names, directly or through lists, each of them once.
fn Catalog.members(self, statement: Statement) -> List<Subject> {
  claim if succeeds { is_known(@meanings, statement) }
  claim if succeeds {
    every subject: Subject { result.has(subject) == names(@meanings, statement, subject) }
  }

  var members = Set<Subject>()
  items = statement.items()
  for at, name in items {
    invariant every subject: Subject {
      members.has(subject) == any i in 0..at { covers(@meanings.get(key(items[i])), subject) }
    }

    meaning = @meanings.get(key(name))
      else fail statement.mistake("\"{name}\" isn't one of the subjects, or a list from above")
    match meaning {
      :subject(subject) => { _ = members.add(subject) }
      :list(subjects) => members.extend(subjects)
    }
  }

  members.keys()
}

fn Catalog.read_course(self, section: Section, general: Limit?) -> Course {
  claim if succeeds { is_course_of(result, section, @meanings, @subjects.size) }
  claim if succeeds { is_limit_in(section.contents, result.limit, general) }
  claim if succeeds { is_subject_list_or_course_key(key(result.name)) }

  heading = section.heading
  name_rules.check_course(heading)
  limit = read_limit(section.contents, general)
  lines = section.contents.filter(statement => not is_limit(statement))
  if lines.is_empty() { fail heading.mistake("this course asks for no subjects") }

  var places = List<Place>(), sources = List<Statement>()
  for at, statement in lines {
    invariant sources == sources_of(lines[..at]) and places.size == sources.size
    invariant every p, place in places { is_place_of(place, sources[p], @meanings) }

    (count, minimum) = read_count_and_grade(statement)
    if count > max_places - places.size {
      fail statement.mistake("a course can ask for at most {max_places} subjects")
    }

    places.grow_by(count, @read_place(statement, minimum))
    sources.grow_by(count, statement)
  }

  requirement = Requirement { subject_count: @subjects.size, places }
  course = Course { name: heading.body, requirement, sources, limit }
  course.refuse_if_impossible(heading)
  course
}

fn Catalog.read_place(self, statement: Statement, minimum: Grade) -> Place {
  proved require is_minimum_in(statement, minimum)
  claim if succeeds {
    result.minimums.size == @subjects.size and is_place_of(result, statement, @meanings)
  }

  var minimums: List<Grade?> = List.filled(@subjects.size, none)
  for subject in @members(statement) { minimums[subject] = minimum }
  Place { minimums }
}

// Reads a head such as "2 at credit" or "1 at B3".
fn read_count_and_grade(statement: Statement) -> (Int, Grade) {
  claim if succeeds {
    result.0 >= 1 and result.0 == count_in(statement) and is_minimum_in(statement, result.1)
  }

  head = statement.head.lower_ascii()
  [digits, "at", word] = head.words().list()
    else fail statement.mistake(`expected "course:", or a line such as "2 at credit: Sciences"`)
  count = digits.to_int() else fail statement.mistake("expected a number before \"at\"")
  if count < 1 {
    fail statement.mistake("a line must ask for at least 1 subject")
  }

  minimum = minimum_named(word)
    else fail statement.mistake("expected credit, pass or a grade from A1 to F9 after \"at\"")
  (count, minimum)
}

fn is_limit(statement: Statement) -> Bool { key(statement.head) == "sittings" }

// Returns the limit that's stated among these lines, or the inherited one if they don't state any.
fn read_limit(lines: [Statement], inherited: Limit?) -> Limit? {
  claim if succeeds { is_limit_in(lines, result, inherited) }

  stated = lines.filter(line => is_limit(line))
  first = stated.first() else return inherited
  limit: Limit? = match key(first.body) {
    "1" => 1
    "2" => 2
    "3" => 3
    "any" => none
    else => fail first.mistake(`expected 1, 2, 3 or any after "sittings:"`)
  }

  if stated.get(1) is some(second) {
    fail second.mistake("line {first.line} already gives the limit on sittings")
  }

  limit
}

// A limit that's set apart at the end of a course may have been meant for the next one.
fn refuse_stray_limit(section: Section, lines: [Str]) {
  claim fails == has_stray_limit(section, lines)

  last = section.contents.last() else return
  before = section.contents.get(section.contents.size - 2) else section.heading
  if is_limit(last)
      and lines[before.last_line..last.line - 1].any(line => statements.is_blank(line)) {
    fail last.mistake(
      `move this limit to just below the "course:" line that it's for: a blank line sets it apart`
    )
  }
}

// A course that would reject an applicant with an A1 in everything has surely been mistyped.
fn Course.refuse_if_impossible(self, heading: Statement) {
  // A course is refused here exactly when no grades at all would fill its places.
  claim succeeds == any held: List<Grade?> { can_fill(@requirement.places, held) }

  perfect: List<Grade?> = List.filled(@requirement.subject_count, some(Grade.a1))
  :short(group) = matching.fill(@requirement.places, perfect) else return

  // Whatever other grades could fill, the perfect ones could fill too.
  prove every held: List<Grade?> { not can_fill(@requirement.places, held) } by {
    if can_fill(@requirement.places, perfect) {
      hall.nothing_is_short(@requirement.places, perfect, group)
    }
  }

  var lines = List<Text>()
  for p, source in @sources {
    if group[p] { _ = lines.push_unique("line {source.line}") }
  }

  fail heading.mistake(
    "nobody could enter this course: too few different subjects are on {lines.join(" and ")}"
  )
}

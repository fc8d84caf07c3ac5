// Reads the subjects and the named lists, and looks up what a name stands for.
part of courses

type Meanings = Map<Text, Meaning>  // by the key of each name
type Meaning = subject(Subject) | list(List<Subject>)

pub fn Catalog.subject_named(self, name: Str) -> Subject? {
  claim if result is some(subject) {
    subject < @subjects.size and key(@subjects[subject]) == key(name)
  }

  claim if result is none {
    every subject in @subjects { key(subject) != key(name) }
  }

  if @meanings.get(key(name)) is some(:subject(subject)) { subject } else { none }
}

fn Catalog.add_subjects(edit self, statement: Statement) {
  proved require @subjects.is_empty() and @meanings.is_empty()
  claim if succeeds { are_defined_by(@subjects, @meanings, [statement]) }

  for name in statement.items() {
    define(edit @meanings, statement, name, :subject(@subjects.size))
    @subjects.push(name)
  }

  all: List<Subject> = List.filled_by(@subjects.size, subject => subject)
  define(edit @meanings, statement, "any subject", :list(all))
}

fn Catalog.add_list(edit self, statement: Statement, earlier: ProofOnly<List<Statement>>) {
  proved require are_defined_by(@subjects, @meanings, earlier)
  claim if succeeds { are_defined_by(@subjects, @meanings, earlier + [statement]) }

  name = name_rules.list_name(statement)
  listed = @members(statement)
  define(edit @meanings, statement, name, :list(listed))
}

fn define(edit meanings: Meanings, statement: Statement, name: Str, take meaning: Meaning) {
  name_key = key(name)
  name_rules.check_subject_or_list(statement, name, is_taken: meanings.has(name_key))
  meanings[name_key] = meaning
}

// Returns the subjects that a statement names, directly or through lists, each of them once.
fn Catalog.members(self, statement: Statement) -> List<Subject> {
  claim if succeeds { is_known(@meanings, statement) }
  claim if succeeds {
    every subject: Subject { result.has(subject) == names(@meanings, statement, subject) }
  }

  var members = Set<Subject>()
  items = statement.items()
  for at, name in items {
    invariant every subject: Subject {
      members.has(subject) == any i in 0..at { covers(@meanings.get(key(items[i])), subject) }
    }

    meaning = @meanings.get(key(name))
      else fail statement.mistake("\"{name}\" isn't one of the subjects, or a list from above")
    match meaning {
      :subject(subject) => { _ = members.add(subject) }
      :list(subjects) => members.extend(subjects)
    }
  }

  members.keys()
}

// What the claims say of subjects and lists.

// The first statement has the subjects, and each of the others defines a list. There are no other
// lists but "any subject".
spec fn are_defined_by(subjects: [Text], meanings: Meanings, preamble: [Statement]) -> Bool {
  preamble.size > 0
    and preamble[0].items() returns items
    and subjects == items
    and meanings.get(key("any subject")) is some(:list(all))
    and all == range_list(0, subjects.size)
    and (every at in 1..preamble.size { is_list_of(meanings, preamble[at]) })
    and every name_key, meaning in meanings {
      meaning is :subject(_)
        or name_key == key("any subject")
        or any at in 1..preamble.size { is_key_of_list(name_key, preamble[at]) }
    }
}

spec fn is_key_of_list(name_key: Str, statement: Statement) -> Bool {
  statement.head.cut(' ') is (_, some(name)) and key(name) == name_key
}

spec fn is_list_of(meanings: Meanings, statement: Statement) -> Bool {
  statement.head.cut(' ') is (_, some(name))
    and meanings.get(key(name)) is some(:list(members))
    and is_known(meanings, statement)
    and every subject: Subject { members.has(subject) == names(meanings, statement, subject) }
}

// Each of the statement's items is the name of a subject or a list.
spec fn is_known(meanings: Meanings, statement: Statement) -> Bool {
  statement.items() returns items and every item in items { meanings.has(key(item)) }
}

// One of the statement's items is this subject, or a list that has it.
spec fn names(meanings: Meanings, statement: Statement, subject: Int) -> Bool {
  statement.items() returns items and any item in items { covers(meanings.get(key(item)), subject) }
}

spec fn covers(meaning: Meaning?, subject: Int) -> Bool {
  match meaning {
    some(:subject(only)) => only == subject
    some(:list(members)) => members.has(subject)
    none => false
  }
}

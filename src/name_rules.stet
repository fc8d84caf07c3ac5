// The rules for each kind of name, which README.md gives under "Rules for names". Most of them stop
// a limit, a result or a whole line from being lost in a name.
//
// The first rule that a name breaks is the one that's reported, so the order of the checks matters.
import unicode
import ./grades { Grade, minimum_named }
import ./statements { Statement, key }

// Returns the name in a head such as "list Sciences". It's still to be checked as below.
pub fn list_name(statement: Statement) -> Str {
  (word, rest) = statement.head.cut(' ')
  if key(word) == "list" and rest is some(name) and not name.has(',') { return name }
  fail statement.mistake(`expected "list NAME:" or "course:"`)
}

// A subject's name is one of a statement's items, so it's never empty and has no comma.
pub fn check_subject_or_list(statement: Statement, name: Str, is_taken: Bool) {
  claim succeeds == (is_subject_list_or_course_key(key(name)) and not is_taken)

  refuse_limit_in(statement, name)
  refuse_colon_in(statement, name)
  if is_taken {
    fail statement.mistake("\"{name}\" is already the name of a subject or a list")
  }
}

// The rules that courses and applicants share. Every heading in a file is checked for these before
// any of them gets to `check_course` or `check_applicant`.
pub fn check_heading(heading: Statement, keyword: Str, is_taken: Bool) {
  // A name can be almost anything, so nothing else would notice a line that had lost its colon.
  if heading.last_line != heading.line {
    fail heading.mistake(
      "the {keyword}'s name must be on one line, or line {heading.last_line} needs a colon"
    )
  }

  if heading.body.is_empty() { fail heading.mistake("the {keyword} needs a name") }
  if is_taken {
    fail heading.mistake("an earlier {keyword} is also called \"{heading.body}\"")
  }
}

pub fn check_course(heading: Statement) {
  claim succeeds
    == (is_subject_list_or_course_key(key(heading.body)) and not has_requirement(heading.body))

  if has_requirement(heading.body) {
    fail heading.mistake("the course's name has a requirement in it, which needs a line of its own")
  }

  refuse_limit_in(heading, heading.body)
  refuse_colon_in(heading, heading.body)
}

pub fn check_applicant(heading: Statement) {
  claim succeeds == is_applicant_name(heading.body)

  if has_grade(heading.body) {
    fail heading.mistake(
      "take the grade out of the applicant's name, and put any result in a sitting below it"
    )
  }

  refuse_colon_in(heading, heading.body)
}

// The name is the slip's head, so it can't have a colon. `is_taken` is whether the same applicant
// has an earlier sitting of that name.
pub fn check_sitting(slip: Statement, is_taken: Bool) {
  claim succeeds == (is_sitting_name(slip.head) and not is_taken)

  name = slip.head

  // This often means that an "applicant:" line is missing, which would pool two people's results.
  if is_taken {
    fail slip.mistake("this applicant already has a sitting called \"{name}\"")
  }

  first = name.char_list().first() else fail slip.mistake(
    "give the sitting a name, or put these results in the sitting that they belong to"
  )
  if not unicode.is_letter(first) and not unicode.is_digit(first) {
    fail slip.mistake(
      "begin the sitting's name with a letter or a digit, or the line with # to leave it out"
    )
  }

  if key(name).contains("applicant") {
    fail slip.mistake(
      `take "applicant" out of the sitting's name, or give "applicant: NAME" a line of its own`
    )
  }

  if has_grade(name) {
    fail slip.mistake(
      "take the grade out of the sitting's name, and put any result after the colon"
    )
  }

  if name.has(',') {
    fail slip.mistake(
      "take the comma out of the sitting's name, and put any result after the colon"
    )
  }
}

fn refuse_limit_in(statement: Statement, name: Str) {
  if key(name).contains("sitting") {
    fail statement.mistake(
      "take \"sitting\" out of the name \"{name}\", and give any limit a line of its own"
    )
  }
}

// Only the first colon on a line ends a head, so one in a name may be a second line's.
fn refuse_colon_in(statement: Statement, name: Str) {
  claim fails == key(name).has(':')

  if key(name).has(':') {
    fail statement.mistake(
      "take the colon out of the name \"{name}\", or split the line if two have run together"
    )
  }
}

// Whether the name has words such as "2 at credit" in it, even with no space before the number.
//
// Here only a space, a comma, a semicolon or a colon ends a word, so "(1 at credit)" isn't found.
// `has_grade` means something else by a word. Sharing either meaning would change what's refused.
fn has_requirement(name: Str) -> Bool {
  name_key = key(name)
  words = name_key.split_in(ascii_set(" ,;:")).filter(word => not word.is_empty())
  any at in 2..words.size {
    words[at - 2].bytes.last() is some('0'..='9')
      and words[at - 1] == "at"
      and minimum_named(words[at]) is not none
  }
}

// Whether one of the name's words is a grade.
//
// Unlike in `has_requirement`, a word here is a run of letters and digits, so "(C4)" is found. A
// letter includes the accents that follow it, since some, such as Ọ̀, aren't a single character.
fn has_grade(name: Str) -> Bool {
  var word = "", is_in_letter = false
  for char in name.chars {
    is_in_letter = unicode.is_letter(char) or (is_in_letter and is_accent(char))
    if is_in_letter or unicode.is_digit(char) {
      word.push_char(char)
    } else if Grade.from_label(word) is not none {
      return true
    } else {
      word.clear()
    }
  }

  Grade.from_label(word) is not none
}

fn is_accent(char: Char) -> Bool {
  unicode.category(char) is :nonspacing_mark | :spacing_mark | :enclosing_mark
}

// What the claims say of each kind of name.

pub spec fn is_subject_list_or_course_key(name_key: Str) -> Bool {
  not name_key.contains("sitting") and not name_key.has(':')
}

pub spec fn is_applicant_name(name: Str) -> Bool { not key(name).has(':') and not has_grade(name) }

pub spec fn is_sitting_name(name: Str) -> Bool {
  name.char_list().first() is some(first)
    and (unicode.is_letter(first) or unicode.is_digit(first))
    and not key(name).contains("applicant")
    and not has_grade(name)
    and not name.has(',')
}

// Groups a file's statements under their headings, which are its courses or its applicants.
import ./name_rules
import ./statements { Statement, key }

pub data Sections { preamble: List<Statement> = [], named: List<Section> = [] }

// The body of a section's heading is its name.
pub data Section { heading: Statement, contents: List<Statement> }

// Starts a section at each statement whose head is `keyword`.
pub fn sections_of(take statements: List<Statement>, keyword: Str) -> Sections {
  // No statement is lost, repeated or moved, and the sections start at just the headings.
  claim if succeeds { are_sections_of(result, old statements, keyword) }

  var sections = Sections {}, taken = Set<Text>()
  for at, statement in take statements {
    invariant are_sections_of(sections, (old statements)[..at], keyword)

    if key(statement.head) == keyword {
      is_new = taken.add(key(statement.body))
      name_rules.check_heading(statement, keyword, is_taken: not is_new)
      sections.named.push(Section { heading: statement, contents: [] })
    } else if edit sections.named.last() is some(section) {
      section.contents.push(statement)
    } else {
      sections.preamble.push(statement)
    }
  }

  sections
}

pub spec fn are_sections_of(sections: Sections, statements: [Statement], keyword: Str) -> Bool {
  sections.preamble + sections.named.flat_map(section => [section.heading] + section.contents)
      == statements
    and (every statement in sections.preamble { key(statement.head) != keyword })
    and every section in sections.named {
      key(section.heading.head) == keyword
        and section.heading.last_line == section.heading.line
        and every statement in section.contents { key(statement.head) != keyword }
    }
}

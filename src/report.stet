// Words the checklists for a clerk.
import ./checklist { Checklist }
import ./counting { Test }
import ./grades { Grade }

const page_width = 80

pub fn checklist_page(course: Str, checklist: Checklist, subjects: [Text]) -> Text {
  var page = "{course}\n"
  page.add("A subject may count in several tests, but only once in each, at its best grade.\n")
  page.add("Do the tests in any order. The applicant passes only if every box is ticked.\n")
  for at, test in checklist.tests {
    page.add("\n[ ] Test {at + 1}: at least {test.need} from this list\n")
    page.add(test_list(test, subjects))
  }

  page
}

// Lists a test's subjects by grade, the strictest first.
fn test_list(test: Test, subjects: [Text]) -> Text {
  var text = ""
  for grade in Grade.all {
    var names = List<Text>()
    for subject, minimum in test.minimums {
      if minimum == grade { names.push(subjects[subject]) }
    }

    label = if grade is :a1 { "A1" } else { "{grade.label} or better" }
    text.add(listing(6, label, names))
  }

  text
}

// Writes "label: a, b, c", or nothing if there are no items. Lines only break between items.
fn listing(indent: Size, label: Str, items: [Text]) -> Text {
  if items.is_empty() { return "" }

  var text = "", line = "{" ".repeat(indent)}{label}:"
  for at, item in items {
    piece = if at + 1 < items.size { " {item}," } else { " {item}" }
    if at > 0 and line.char_count() + piece.char_count() > page_width {
      text.add("{line}\n")
      line = " ".repeat(indent + 1)  // The piece brings one more space.
    }

    line.add(piece)
  }

  "{text}{line}\n"
}

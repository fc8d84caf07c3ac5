# Reviews

## 2027-01-08, of bb05c06

Three bugs, all in reading names. I found none in compiling, judging, choosing sittings or `--reasons`.

### What I tried
- A separate matcher, on 1,200 random courses of up to nine places, and 57,850 applicants with up to
  six sittings. It agreed with the printed checklists, every line of `shortlist` with and without
  `--reasons`, and the verdicts, choices and failed tests of `explain`.
- About 100 odd files and command lines: limits and results typed into names, odd counts, accents,
  CR LF, UTF-16, a file twice over or cut short, swapped files, links, pipes, and the program's own
  output. None caused a panic.
- Speed. The slowest of 1,200 random nine-place courses, with up to 200 subjects, took 0.4 s. For
  100,000 applicants, `--reasons` took 2 s on three courses, and 18 s on forty.

### Bugs
**1. A limit in a subject or a course's name is silently lost if a bracket or a full stop follows it.**

    subjects: Art, Music, English
    course: ND Art (sittings: 2)
      3 at credit: Art, Music, English

    applicant: Ada Obi
      WAEC 2024: Art C4
      NECO 2025: Music C4
      GCE 2026: English C4

The courses file should be refused with exit code 2, as it is without the brackets. NOTES.md refuses
a course's name or a subject that "has words such as `sittings: 2`", and the ticket's reason is that
"people would be passed with no limit at all". Instead `shortlist` exits with 0, and passes Ada on
three sittings under a heading that says two. The checklist has no `Sittings allowed` line.

    ND Art (sittings: 2): 1 of 1 passed
      Ada Obi

She also passes with `course: ND Art, sittings: 2.`. And she passes a plain `course: ND Art` with
either of these first lines, where nothing in the output hints at the lost limit:

    subjects: Art, Music, English, (sittings: 2)
    subjects: Art, Music, English, Yoruba. Sittings: 2.

**2. A result in an applicant's or a sitting's name is lost in the same way, and costs the place.**
With the courses file above, and a plain `course: ND Art`:

    applicant: Ada Obi (NECO 2025: English C4)
      WAEC 2026: Art C4, Music C4

This should be refused, as it is without the brackets: NOTES.md refuses a name that "has a subject
followed by a grade". Instead `shortlist --reasons` exits with 0, and rejects her with
`fails test 1 (needs 3, has 2)`. So does the slip `WAEC 2026 (English C4): Art C4, Music C4`.

**3. A subject with a colon in its name is refused on a continued line (minor).**

    subjects: Art,
      Music: Theory
    course: X
      1 at pass: any subject

This should be accepted, as it is with both subjects on one line. NOTES.md says that a name can have
a colon in it, and README.md that a line that ends with a comma goes on to the next. Instead
`checklist` exits with 2, and says of line 1 `expected an item after the colon, and after each comma`.
A sitting's name can't have a colon at all: `WAEC 2026: May/June: Art C4` is refused too. Nobody gets
a wrong verdict, so the owner may prefer to change the rule.

### Gaps for the owner to decide
Each of these follows README.md and NOTES.md, and exits with 0 and no warning.

- **A limit in other words is no limit.** Ada passes on three sittings when the subjects end with
  `sitting: 1`, `2 sittings`, `sittings = 2` or `Yoruba sittings: 4`, or the course is called
  `ND Art (2 sittings)` or `ND Art sittings: two`. Any other line that's typed into the subjects,
  such as `1 at credit: Art`, becomes a subject too.
- **A limit just above a later `course:` line goes to the course before**, even after a blank line
  and with no indent. With `sittings: 1` above `course: B`, Ada was rejected by A and passed by B.
- **A lost heading joins two applicants or two courses.** With `# applicant: Musa`, the applicant
  above passed on Musa's results. With `# course: B`, course A rejected someone who qualified for it.
- **A file that's cut short at the end of a line is accepted.** An applicant who loses their last
  sitting can be rejected, and a course that loses its last line asks for too little.
- **One subject under two names counts twice.** `Maths C4` and `Mathematics C4` from two sittings
  pass `2 at credit: any subject`.
- **A reason can understate what's missing.** On `4 at credit: any subject` with `sittings: 1`, Ada
  gets `fails test 1 (needs 4, has 3)`. The desk would tell her that she's one credit short, but no
  sitting of hers has more than one. The line doesn't mention the limit.

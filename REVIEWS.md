# Reviews

## 2027-01-08, of bb05c06

Three bugs, all in reading names. I found none in compiling, judging, choosing sittings or `--reasons`.

### What I tried
- A separate matcher, on 1,200 random courses of up to nine places, and 57,850 applicants with up to
  six sittings. It agreed with the printed checklists, every line of `shortlist` with and without
  `--reasons`, and the verdicts, choices and failed tests of `explain`.
- About 100 odd files and command lines: limits and results typed into names, odd counts, accents,
  CR LF, UTF-16, a file twice over or cut short, swapped files, links, pipes, and the program's own
  output. None caused a panic.
- Speed. The slowest of 1,200 random nine-place courses, with up to 200 subjects, took 0.4 s. For
  100,000 applicants, `--reasons` took 2 s on three courses, and 18 s on forty.

### Bugs
**1. A limit in a subject or a course's name is silently lost if a bracket or a full stop follows it.**

    subjects: Art, Music, English
    course: ND Art (sittings: 2)
      3 at credit: Art, Music, English

    applicant: Ada Obi
      WAEC 2024: Art C4
      NECO 2025: Music C4
      GCE 2026: English C4

The courses file should be refused with exit code 2, as it is without the brackets. NOTES.md refuses
a course's name or a subject that "has words such as `sittings: 2`", and the ticket's reason is that
"people would be passed with no limit at all". Instead `shortlist` exits with 0, and passes Ada on
three sittings under a heading that says two. The checklist has no `Sittings allowed` line.

    ND Art (sittings: 2): 1 of 1 passed
      Ada Obi

She also passes with `course: ND Art, sittings: 2.`. And she passes a plain `course: ND Art` with
either of these first lines, where nothing in the output hints at the lost limit:

    subjects: Art, Music, English, (sittings: 2)
    subjects: Art, Music, English, Yoruba. Sittings: 2.

**2. A result in an applicant's or a sitting's name is lost in the same way, and costs the place.**
With the courses file above, and a plain `course: ND Art`:

    applicant: Ada Obi (NECO 2025: English C4)
      WAEC 2026: Art C4, Music C4

This should be refused, as it is without the brackets: NOTES.md refuses a name that "has a subject
followed by a grade". Instead `shortlist --reasons` exits with 0, and rejects her with
`fails test 1 (needs 3, has 2)`. So does the slip `WAEC 2026 (English C4): Art C4, Music C4`.

**3. A subject with a colon in its name is refused on a continued line (minor).**

    subjects: Art,
      Music: Theory
    course: X
      1 at pass: any subject

This should be accepted, as it is with both subjects on one line. NOTES.md says that a name can have
a colon in it, and README.md that a line that ends with a comma goes on to the next. Instead
`checklist` exits with 2, and says of line 1 `expected an item after the colon, and after each comma`.
A sitting's name can't have a colon at all: `WAEC 2026: May/June: Art C4` is refused too. Nobody gets
a wrong verdict, so the owner may prefer to change the rule.

### Gaps for the owner to decide
Each of these follows README.md and NOTES.md, and exits with 0 and no warning.

- **A limit in other words is no limit.** Ada passes on three sittings when the subjects end with
  `sitting: 1`, `2 sittings`, `sittings = 2` or `Yoruba sittings: 4`, or the course is called
  `ND Art (2 sittings)` or `ND Art sittings: two`. Any other line that's typed into the subjects,
  such as `1 at credit: Art`, becomes a subject too.
- **A limit just above a later `course:` line goes to the course before**, even after a blank line
  and with no indent. With `sittings: 1` above `course: B`, Ada was rejected by A and passed by B.
- **A lost heading joins two applicants or two courses.** With `# applicant: Musa`, the applicant
  above passed on Musa's results. With `# course: B`, course A rejected someone who qualified for it.
- **A file that's cut short at the end of a line is accepted.** An applicant who loses their last
  sitting can be rejected, and a course that loses its last line asks for too little.
- **One subject under two names counts twice.** `Maths C4` and `Mathematics C4` from two sittings
  pass `2 at credit: any subject`.
- **A reason can understate what's missing.** On `4 at credit: any subject` with `sittings: 1`, Ada
  gets `fails test 1 (needs 4, has 3)`. The desk would tell her that she's one credit short, but no
  sitting of hers has more than one. The line doesn't mention the limit.

## 2027-01-09, of 703219e

Three more bugs, all in reading the files. Each needs a badly typed line, and the first two need two
mistakes at once. The code hasn't changed since the review above, so its bugs are still open.

### What I tried
- 14,679 small typos in a good pair of files: each character dropped, swapped with the next, or
  replaced or preceded by one of twelve others, and each line joined to the next in seven ways. Only
  a `#` that made a comment, or a changed digit, altered a test, a grade or a verdict without a
  refusal. None caused a panic, and no refused file printed a verdict.
- Two typos on one line, names that are empty or hold a heading, other ways to write a comment,
  Yoruba tone marks typed in two ways, and each control, format and space character in a name.
- Repeated, misplaced and non-UTF-8 arguments. A full, closed or read-only output gave exit code 3
  from all three commands.
- A search for slow courses: about 8,000 steps of hill climbing on nine places and up to 200
  subjects, and 36 regular designs with up to 510 tests. The slowest took 0.9 s.
- Large intakes, with `--reasons` on three courses of 80 subjects. A million applicants took 18 s and
  2.3 GB, and 100,000 with eight sittings each at a limit of three took 4 s. A word like a grade in
  every sitting's name (`WAEC 2025 Hall B2`) slows 100,000 from 2 s to 4 s, or from 5 s to 32 s with
  1,000 subjects. No real file would have that many, so I don't count it as a bug.

### Bugs
Each is `shortlist courses.txt applicants.txt --reasons`, with this courses file:

    subjects: Art, Music, English
    course: ND Art
      2 at credit: Art, Music

**1. A mistyped heading on the same line as a slip gives one applicant's results to another.**

    applicant: Ada Obi
      WAEC 2025: Art C4
    applicant; Musa Bello, NECO 2026: Music C4

This should be refused with exit code 2, as it is without the semicolon. NOTES.md refuses a sitting's
name "if its first word is `applicant` and more follow", and rule 8 gives an applicant only their own
slips. Instead it exits with 0. Ada passes on Musa's credit, and Musa isn't on either list:

    ND Art: 1 of 1 passed
      Ada Obi

The same happens with a comma, a full stop or a hyphen in place of the semicolon. A heading can also
hide in another, though NOTES.md says that a name "mustn't hide another line":
`applicant: Ada Obi applicant: Musa Bello` is read as one person, and
`course: ND Art course: HND Art` as one course.

**2. A misspelled result that runs into the next sitting's name is lost, and costs the place.**

    applicant: Ada Obi
      WAEC 2025: Art C4
        Musik C4, NECO 2026: English C4

This should be refused, as it is when `Music` is spelled correctly. Rule 7 says that "a misspelled
subject or grade is refused, and never silently costs an applicant a place". Instead it exits with 0,
and prints `Ada Obi: fails test 1 (needs 2, has 1)`. On a course with no limit, `explain` prints no
sitting's name either, so nothing shows where the credit went. `Music C7`, `MusicC4` and `Music C 4`
are lost too, and so is each of them in a heading such as `applicant: Ada Obi NECO 2026: Musik C4`.
Unlike bug 2 of the review above, this needs no bracket or full stop.

**3. A sitting with no name is accepted, and counts against the limit (minor).** Add `sittings: 1` to
the course.

    applicant: Ada Obi
      WAEC 2026: Art C4
               : Music C4

This should be refused, as an applicant or a course with no name is. README.md says that each sitting
has a name. Instead it exits with 0, and takes the rest of her one slip for a second sitting:

    Ada Obi: fails test 1 (needs 2, has 1) using WAEC 2026; needs more sittings than the 1 allowed

`explain` prints `Using:` with nothing after it. If the nameless line comes first, the reason says
`using ; needs more sittings`.

### Gaps for the owner to decide
All but the last exit with 0 and no warning.

- **A slip that's struck out with anything but `#` still counts.** Ada passed on
  `// NECO 2026 cancelled: Music C4`, and likewise with `;` or `--`. The mark becomes part of the
  sitting's name, which a course with no limit never prints.
- **Joining two good files can lose a heading.** If the first ends with a comment and no line break,
  `cat` makes `# End of batch 1applicant: Musa Bello`. Musa vanished, and Ada passed on his results.
- **A requirement that's mistyped onto a course's heading is dropped.** With
  `course: ND Art 1 at credits: English`, or `one at credit`, Ada passed with no English.
- **With `--course` twice, only the last course is shown.** Nothing says that the first was ignored.
- **A subject's name can't have a comma**, and neither README.md nor NOTES.md says so.
  `Radio, Television and Electronics Works` under `subjects:` becomes two subjects, though the
  checklist looks right. A slip that has it is refused, with a complaint about `"Radio"`.

# entry

Turns admission requirements, where no subject may count twice, into counting tests that a clerk can
apply in any order.

A clerk who ticks off "mathematics, two sciences and two others" one by one can spend a subject too
early, and reject someone who qualifies. `entry` uses Hall's matching condition to make one test of
the form "at least so many from this list" for each group of places. Then it removes every test that
the others imply, which usually leaves a handful.

## Running it

    stet release -o out/entry
    out/entry checklist samples/courses.txt
    out/entry explain samples/courses.txt samples/applicants.txt
    out/entry explain samples/courses.txt samples/applicants.txt --course "ND Surveying"
    out/entry shortlist samples/courses.txt samples/applicants.txt
    out/entry shortlist samples/courses.txt samples/applicants.txt --reasons

`checklist` prints each course's tests. `explain` shows which subject fills each place for an
applicant who passes, and which tests failed for one who doesn't. `shortlist` names those who pass
each course, and with `--reasons`, gives a line for each of the others. All three take `--course`.

The exit code is 0 whoever is rejected, 2 for a mistake in the command line or a file, and 3 if the
output couldn't be written. A closed pipe, as with `| head`, ends it quietly with 141.

## The courses file

The subjects come first, then any named lists, and then the courses.

    subjects: English, Mathematics, Physics, Chemistry, Biology, Agriculture,
      Geography, Economics
    list Sciences: Physics, Chemistry, Biology, Agriculture

    course: ND Science
      1 at credit: Mathematics
      2 at credit: Sciences
      2 at pass: English, Biology, Chemistry, Economics

Each line of a course asks for a number of subjects, at a grade or better: `credit` (C6), `pass`
(E8), or any of A1, B2, B3, C4, C5, C6, D7, E8 and F9. It names subjects, lists, or `any subject`. A
course can ask for up to nine subjects in all. That file gives this checklist:

    ND Science
    A subject may count in several tests, but only once in each, at its best grade.
    Do the tests in any order. The applicant passes only if every box is ticked.

    [ ] Test 1: at least 1 from this list
          C6 or better: Mathematics

    [ ] Test 2: at least 2 from this list
          C6 or better: Physics, Chemistry, Biology, Agriculture

    [ ] Test 3: at least 4 from this list
          C6 or better: Physics, Agriculture
          E8 or better: English, Chemistry, Biology, Economics

## The applicants file

Each sitting has a name of your choice, and its results.

    applicant: Musa Bello
      WAEC 2025: English C5, Mathematics E8, Biology C4, Chemistry D7
      NECO 2026: Mathematics C6, Biology B3, Economics C5

In both files, a line that ends with a comma goes on to the next, and a line that begins with `#` is
a comment. No other mark makes one.

## Rules for names

These rules stop a limit, a result or a whole line from being lost in a name. A file that breaks one
is refused, even if the name is harmless, as `HND Science: Chemistry` and `Centre B2` are.

| The name of | can't have |
|-|-|
| a subject or a list | a colon, a comma, or `sitting` anywhere in it |
| a course | a colon, `sitting` anywhere in it, or words such as `1 at credit` |
| an applicant | a colon, or a grade as a word |
| a sitting | a colon, a comma, a grade as a word, or `applicant` anywhere in it |

- A sitting's name has to begin with a letter or a digit.
- A grade is one of the nine from A1 to F9, and a word is a run of letters and digits. So `(C4)` has
  a grade as a word, and `20261234C4` doesn't. Letters include accented ones, such as `Ọ`.
- Case and extra spaces don't matter, either in these rules or in telling names apart.
- No name can be empty. A course's or an applicant's has to be on one line, with nothing after it.
- Two subjects or lists can't share a name, or be called `any subject`. Nor can two courses, two
  applicants or two of one applicant's sittings share one. Tell namesakes apart by exam number.

A comma under `subjects:` isn't refused, but starts the next subject. So leave it out of a name such
as `Radio, Television and Electronics Works`.

## What can still go unnoticed

No rule catches every mistake. Each of these is accepted, and can change a verdict.

- **A lost heading.** If an `applicant:` line is deleted or commented out, its sittings go to the
  applicant above, who may pass on them. Sittings carry no candidate number, so that's only noticed
  if two have the same name. In the same way, a lost `course:` line gives its lines to the course
  above. Joining two files can do this, if the first ends with a comment and no line break.
- **A misspelled heading that runs into a slip,** as in `aplicant Musa NECO 2026: Music C4`. That's
  a sitting of the applicant above.
- **A line that's typed into a name without its colon,** as in `course: ND Art 1 at credits English`
  or `applicant: Ada Obi applicant Musa Bello`. Anything under `subjects:` that keeps the rules for
  names is a subject, even a remark.
- **A limit in a name that doesn't say `sitting`,** as in `ND Art (2 attempts)` or `sitings 2`.
- **A result in a name, if its grade is mistyped too,** as in `Music C7 NECO 2026: English C4` or
  `WAEC 2026 (MusicC4):`.
- **A slip that's struck out in words,** as in `CANCELLED NECO 2026: Music C4`. It still counts.
- **A limit just above a later `course:` line, with no blank line before it.** It goes to the course
  above.
- **One subject under two names.** If `Maths` and `Mathematics` are both under `subjects:`, one
  doesn't meet a requirement for the other, and `any subject` counts both.
- **A wrong value that's well formed,** such as `C6` for `C4`, a line that's missing or begins with
  a stray `#`, or a file that's cut short.

## Limiting the sittings

For "at not more than two sittings", write `sittings: 2` in the courses file. The limit can be 1, 2,
3 or `any`. Before the first course, it applies to every course. Anywhere among a course's lines, it
applies to that course, and replaces the general one. With neither, there's no limit.

A limit that's a course's last line is refused if there's a blank line anywhere between it and the
course's line before, since it may have been meant for the next course. That goes for the file's
last course too. A comment counts neither as a blank line nor as one of the course's lines.

An applicant passes a limited course if some choice of at most that many sittings fills its places.
Within a choice, a subject counts once, at its best grade in those sittings. Each course chooses for
itself, and its checklist tells the clerk how many sittings are allowed.

For a pass, `explain` names the fewest sittings that will do, and the earliest such choice. Someone
who fails even with all their sittings is shown the tests that those fail. Someone who fails only
because of the limit is shown every choice of that many sittings, with the tests that it fails:

    ND Science: rejected
      Needs more sittings than the 2 allowed
      Using: WAEC 2024, NECO 2025
        Fails test 3: needs at least 1 from this list, and has 0
          C6 or better: Physics
      Using: WAEC 2024, GCE 2026
        ...

`shortlist` puts those who need fewer sittings first, and otherwise keeps the file's order. A course
with no limit lists bare names, in the file's order.

    ND Science: 2 of 5 passed
      Ada Obi (1 sitting)
      Musa Bello (2 sittings)

## Giving reasons

With `--reasons`, each course's shortlist is followed by those whom it rejects, if there are any, in
the file's order. Each has one line, which is never wrapped. It gives the first test that they fail,
by its number on the checklist, with how many subjects it needs and how many they have.

    ND Science: 1 of 3 passed
      Ada Obi (1 sitting)
      Rejected:
        Ngozi Eze: fails test 1 (needs 1, has 0)
        Tolu Adeyemi: fails test 3 (needs 2, has 1) using WAEC 2024, NECO 2025; needs more sittings than the 2 allowed

Ngozi fails even with all her sittings together, and is counted on all of them. Tolu fails only
because of the limit, so that line gives the first choice of sittings, and says so. Every other
choice fails too, though perhaps on another test, and `explain` shows them all.

## What's proved

The proofs are about the tests, verdicts and lists that `entry` works out. Printing them is only
tested, even for the clerk's checklist, apart from what's under "Wording an explanation".

**Reading the files.** Whenever a file is accepted:

- Each line that isn't blank or a comment is read once, into the statement that it begins or
  continues. No statement is lost or put under another heading, and no heading takes in a second
  line.
- A list has just the subjects that it names, directly or through other lists, and `any subject` has
  them all.
- A course's places are the ones that its lines ask for: that many, from those subjects, at that
  grade. Every name on those lines is a subject or a list.
- A course's limit is the one on its own `sittings:` line, or else the general one, or else none. No
  course has two such lines, and nor does the top of the file.
- An applicant has a sitting for each of their own slips, in order, with that slip's name and every
  result on it, and no others. Each item on a slip is a subject from the courses file and one of the
  nine grades.
- Somebody could enter each course.
- No name has a colon. No course, subject or list has `sitting` in its name. A sitting's name begins
  with a letter or a digit, and has no comma and no `applicant`.
- No grade was found as a word in an applicant's or a sitting's name. Finding one is only tested.
- No course ends with a limit that has a blank line between it and the course's line before.

These rules take each line as it's typed, so they don't catch the mistakes under "What can still go
unnoticed".

**Judging.** For every requirement and applicant:

- An applicant passes the checklist exactly when their subjects can fill all the places at the
  required grades, with none used twice. The order of the tests makes no difference.
- A subject taken in several sittings under the same name counts once, at its best grade in the
  sittings being used.
- A pass comes with one of the applicant's own results for each place, all in different subjects.
- A rejection names every test that failed, at least one, and no others.
- No test is implied by the others: for each, there are grades that fail it and pass the rest.
- Compiling and judging always end with an answer, unless memory or the stack runs out.
- The nine grades are in order from A1 down to F9. A credit is A1 to C6, and a pass is any but F9.

**Choosing sittings.** For every limit, and however many sittings an applicant has:

- Nobody is passed on more sittings than the limit, and nobody is rejected if an allowed choice
  fills the places.
- No smaller choice would do than the one that's used, and no earlier one of the same size.
- A limit makes no difference to the verdict of someone who has no more sittings than it allows.
- Choosing always ends with an answer, unless memory or the stack runs out.
- A shortlist has exactly those whom `explain` passes, once each. On a limited course, those who
  need fewer sittings come first. Otherwise they're in the file's order.

**Finding reasons.** For each course:

- Every applicant is either among those who pass or among the rejected, and never both. The rejected
  are in the file's order, once each.
- A reason's test really failed, and every test before it passed. Its number, the count that it
  needs and the applicant's count are the true ones.
- A rejection is blamed on the limit exactly when all the applicant's sittings together would pass.
  That reason counts their first sittings in the file, as many as the limit allows.
- Any other reason counts all their sittings, even if the course allows fewer.

**Wording an explanation.**

- It begins with "passes" if a choice of sittings that the course allows can fill its places, and
  otherwise with "rejected". It always uses that course's own checklist.
- A pass on a limited course is filled from the chosen sittings' results alone.
- Only someone who would pass with all their sittings is told that they need more than the limit.
  They're shown every choice of that many, in order, and there's at least one.
- A rejection has a `Fails test` entry for each test that failed, and no others. It gives the test's
  number, how many subjects it needs, and how many the applicant has. Under a choice of sittings,
  it counts just those, and otherwise all of them.

src/checklist.stet and src/sittings.stet have the main claims, and src/hall.stet has the proof of
Hall's theorem. The claims about reading are on `Catalog`, and on `read` in src/statements.stet,
src/courses.stet and src/applicants.stet. Reading, wording, shortlists and reasons are proved right
whenever they give an answer, but aren't proved never to crash.

## What's only tested

- That a well-formed file is accepted. One test draws files that use every form above, and checks
  that they're read as they were meant. Others draw names with a grade inside or outside a word, and
  blank lines and comments around a limit, and check just which are refused.
- The wording and the line number of each refusal, and refusing these: an empty or repeated name, a
  comma in a list's name, a list that names itself, a line with no colon that doesn't follow a
  comma, a control character, an unusual line break, and words such as `1 at credit` in a course's
  name. Tests on the drawn files take the colon or the head out of each line, misspell its last
  word, join it to the next line, strike it out, or type a limit, a result or another line onto it.
- Decoding UTF-8, tidying a line's white space and invisible characters, ignoring case, and deciding
  that two spellings are the same name. The proofs about reading take these as they are.
- The rest of the printed pages: the checklist, the shortlist, the list under a failed test, and the
  `Grades`, `Using`, `Filled by`, `Counted` and `Grade too low` lines. Also opening the files,
  `--course`, and putting each verdict under the right applicant. One test plays a clerk who has
  only the printed checklists. It compares each outcome with trying every choice of sittings and
  every way to fill the places, and checks every line that `explain` and `shortlist` print, with and
  without `--reasons`. Its files have up to eight subjects, three lists, three courses of up to six
  places, and four applicants with up to four sittings.
- Speed. A course of nine places takes under a second with up to 200 subjects, and about three with
  1,000 subjects and all 511 tests. Finding implied tests is an exhaustive search, so a contrived
  course could take longer. For 100,000 applicants with three sittings of nine subjects each,
  `shortlist` or `explain` takes two or three seconds on the three sample courses, limited to two
  sittings. On a course with all 511 tests, `shortlist` takes no longer, and `explain` about eleven.
  The choices grow with the cube of one applicant's sittings: 200 at a limit of three can take two
  seconds, 430 MB of memory and 200 MB of explanation.
- The speed of `--reasons`. For that intake, it adds about a second on the sample courses. If all
  100,000 fail only the last of 511 tests, the run takes about five seconds, or ten with 1,000
  subjects.

# entry

`entry` is a command that works out which applicants meet a polytechnic's admission requirements,
and tells the others why they don't.

A course may ask for "mathematics, two sciences and two others" from overlapping lists, where no
subject may count twice. A clerk who ticks those off one by one can spend a subject too early, and
reject someone who qualifies. So `entry` uses Hall's matching condition to turn each requirement
into a few tests of the form "at least so many from this list", which a clerk can apply in any order.

## An example

Build the program with `stet release -o out/entry`. Then save these requirements as `courses.txt`.

```
# courses.txt
subjects: English, Mathematics, Physics, Chemistry, Biology, Agriculture,
  Geography, Economics
list Sciences: Physics, Chemistry, Biology, Agriculture

course: ND Science
  sittings: 2
  1 at credit: Mathematics
  2 at credit: Sciences
  2 at pass: English, Biology, Chemistry, Economics
```

Save these results as `applicants.txt`. Each indented line is the slip from one sitting of an exam.

```
# applicants.txt
applicant: Musa Bello
  WAEC 2025: English C5, Mathematics E8, Physics C6, Biology C4
  NECO 2026: Mathematics C6, Biology B3, Economics C5

applicant: Ada Obi
  WAEC 2026: English D7, Mathematics C4, Chemistry B2, Biology B3, Agriculture C5

applicant: Ngozi Eze
  WAEC 2026: English C5, Mathematics D7, Physics C4, Chemistry C6, Economics B3

applicant: Tolu Adeyemi
  WAEC 2024: English C6, Physics C5
  NECO 2025: Mathematics B3, Economics E8
  GCE 2026: Chemistry C4
```

The main job is to make a shortlist, with a reason for each rejection.

```
$ out/entry shortlist courses.txt applicants.txt --reasons
ND Science: 2 of 4 passed
  Ada Obi (1 sitting)
  Musa Bello (2 sittings)
  Rejected:
    Ngozi Eze: fails test 1 (needs 1, has 0)
    Tolu Adeyemi: fails test 2 (needs 2, has 1) using WAEC 2024, NECO 2025; needs more sittings than the 2 allowed
```

Ada comes before Musa because she needs fewer sittings. Ngozi has no credit in mathematics. Tolu
would pass with all three sittings, but the course allows only two. The tests' numbers come from the
clerk's checklist.

```
$ out/entry checklist courses.txt
ND Science
A subject may count in several tests, but only once in each, at its best grade.
Do the tests in any order. The applicant passes only if every box is ticked.
Sittings allowed: 2. Use the same choice of sittings for every test.
Reject the applicant only if every choice fails.

[ ] Test 1: at least 1 from this list
      C6 or better: Mathematics

[ ] Test 2: at least 2 from this list
      C6 or better: Physics, Chemistry, Biology, Agriculture

[ ] Test 3: at least 4 from this list
      C6 or better: Physics, Agriculture
      E8 or better: English, Chemistry, Biology, Economics
```

To see how a verdict was reached, run `out/entry explain courses.txt applicants.txt`. This is the
part about Ada and Ngozi. A clerk who had counted Chemistry and Biology as Ada's sciences would have
wrongly rejected her.

```
Ada Obi
  Grades: English D7, Mathematics C4, Chemistry B2, Biology B3, Agriculture C5

  ND Science: passes
    Using: WAEC 2026
    1 at credit: Mathematics
      Filled by: Mathematics C4
    2 at credit: Sciences
      Filled by: Biology B3, Agriculture C5
    2 at pass: English, Biology, Chemistry, Economics
      Filled by: English D7, Chemistry B2


Ngozi Eze
  Grades: English C5, Mathematics D7, Physics C4, Chemistry C6, Economics B3

  ND Science: rejected
    Fails test 1: needs at least 1 from this list, and has 0
      C6 or better: Mathematics
      Grade too low: Mathematics D7
```

The folder samples/ has another pair of files, with three courses.

## The two files

In both files, a line that ends with a comma goes on to the next, and a line that begins with `#` is
a comment. No other mark makes one.

**The courses file** gives the subjects first, then any named lists, and then the courses. Each line
of a course asks for a number of subjects at a grade or better, and each of those is a *place* to
fill. The grade is `credit` (C6), `pass` (E8), or any of A1, B2, B3, C4, C5, C6, D7, E8 and F9. After
the colon, the line names subjects, lists, or `any subject`. A course can have up to nine places.

**The applicants file** gives each applicant's name, and then their sittings. Each sitting has a
name of your choice, and its results.

**A limit on sittings** goes in the courses file. For "at not more than two sittings", write
`sittings: 2`. The limit can be 1, 2, 3 or `any`. Before the first course, it applies to every
course. Anywhere among a course's lines, it applies to that course, and replaces the general one.
With neither, there's no limit, and all of an applicant's sittings count together.

An applicant passes a limited course if some choice of at most that many sittings fills its places.
Within a choice, a subject counts once, at its best grade. Each course chooses for itself.

A limit that's a course's last line is refused if there's a blank line anywhere between it and the
course's line before, since it may have been meant for the next course. That goes for the file's
last course too. A comment counts neither as a blank line nor as one of the course's lines.

## The commands

**`checklist COURSES`** prints each course's tests, and how many sittings it allows.

**`shortlist COURSES APPLICANTS`** names those who pass each course, in the file's order. On a
limited course, it says how many sittings each needs, and puts those who need fewer first.

With `--reasons`, the rejected follow in the file's order, each on one line that's never wrapped. It
gives the first test that they fail, with how many subjects it needs and how many they have. Someone
who fails even with all their sittings is counted on all of them, whatever the limit. Someone who
fails only because of the limit is counted on the first choice of sittings, and the line says so.

**`explain COURSES APPLICANTS`** shows which subject fills each place for an applicant who passes.
On a limited course, it names the fewest sittings that will do, and the earliest such choice.
Someone who fails even with all their sittings is shown the tests that those fail. Someone who fails
only because of the limit is shown every choice of that many sittings, with the tests that it fails.

All three take `--course NAME`, to show just that course. If it's given more than once, only the
last `--course` counts.

The exit code is 0 whoever is rejected, 2 for a mistake in the command line or a file, and 3 if the
output couldn't be written. A closed pipe, as with `| head`, ends it quietly with 141.

## Rules for names

These rules stop a limit, a result or a whole line from being lost in a name. A file that breaks one
is refused, even if the name is harmless, as `HND Science: Chemistry` and `Centre B2` are.

| The name of | can't have |
|-|-|
| a subject or a list | a colon, a comma, or `sitting` anywhere in it |
| a course | a colon, `sitting` anywhere in it, or a requirement such as `1 at credit` that's followed by a space, a comma, a semicolon or the end of the name |
| an applicant | a colon, or a grade as a word |
| a sitting | a colon, a comma, a grade as a word, or `applicant` anywhere in it |

- So `course: ND Art 1 at credit` is refused, but `course: ND Art (1 at credit)` is accepted.
- A grade is one of the nine from A1 to F9, and it's a word if no letter or digit touches it. So
  `(C4)` has a grade as a word, and `20261234C4` doesn't. Letters include accented ones, such as `Ọ`.
- A sitting's name has to begin with a letter or a digit.
- Case and extra spaces don't matter, either in these rules or in telling names apart.
- No name can be empty. A course's or an applicant's has to be on one line, with nothing after it.
- Two subjects or lists can't share a name, or be called `any subject`. Nor can two courses, two
  applicants or two of one applicant's sittings share one. Tell namesakes apart by exam number.

A comma under `subjects:` isn't refused, but starts the next subject. So leave it out of a name such
as `Radio, Television and Electronics Works`.

## What can still go unnoticed

No rule catches every mistake. Each of these is accepted, and can change a verdict.

- **A lost heading.** If an `applicant:` line is deleted or commented out, its sittings go to the
  applicant above, who may pass on them. Sittings carry no candidate number, so that's only noticed
  if two have the same name. In the same way, a lost `course:` line gives its lines to the course
  above. Joining two files can do this, if the first ends with a comment and no line break.
- **A misspelled heading that runs into a slip,** as in `aplicant Musa NECO 2026: Music C4`. That's
  a sitting of the applicant above.
- **A line that's typed into a name without its colon,** as in `course: ND Art (1 at credit)`,
  `course: ND Art 1 at credits English` or `applicant: Ada Obi applicant Musa Bello`. Anything under
  `subjects:` that keeps the rules for names is a subject, even a remark.
- **A limit in a name that doesn't say `sitting`,** as in `ND Art (2 attempts)` or `sitings 2`.
- **A result in a name, if its grade is mistyped too,** as in `Music C7 NECO 2026: English C4` or
  `WAEC 2026 (MusicC4):`.
- **A slip that's struck out in words,** as in `CANCELLED NECO 2026: Music C4`. It still counts.
- **A limit just above a later `course:` line, with no blank line before it.** It goes to the course
  above.
- **One subject under two names.** If `Maths` and `Mathematics` are both under `subjects:`, one
  doesn't meet a requirement for the other, and `any subject` counts both.
- **A wrong value that's well formed,** such as `C6` for `C4`, a line that's missing or begins with
  a stray `#`, or a file that's cut short.

## What's proved

The compiler proves these for every input. They're about what `entry` works out, and printing that
is mostly only tested.

**The checklist is right.** An applicant passes its tests, in any order, exactly when their subjects
can fill all the places at the required grades, with none used twice. No test is implied by the
others. A subject that was taken in several sittings counts once, at its best grade in the sittings
being used. The grades run from A1 down to F9, a credit is A1 to C6, and a pass is any but F9.

**Nobody is wrongly passed or rejected.** An applicant passes exactly when a choice of sittings that
the course allows fills its places. On a limited course, no smaller choice would do than the one
that's used, and no earlier one of the same size. An explanation begins with that verdict, and a
pass is filled from the applicant's own results in the sittings being used. A shortlist has exactly
those who pass, once each, and its reasons cover exactly the others, both in the order given above.

**Every rejection is true.** An explanation names every test that failed on the sittings shown, at
least one, and no others. A reason names the first. Each test's number, the count that it needs and
the applicant's count are the true ones. The limit is blamed exactly when all the applicant's
sittings together would pass, and then an explanation shows every choice of that many, in order.

**A file that's accepted is read as it's typed.** No line is lost, read twice or put under another
heading. Each list has just the subjects that it names, and each course has just the places and the
limit that the file gives it, and could be entered by somebody. Each applicant has just the sittings
and results on their own slips. No course ends with a limit that a blank line sets apart. Every name
keeps the rules about colons, `sitting` and `applicant`, and a sitting's name has no comma and begins
with a letter or a digit.

Compiling a checklist, judging by it and choosing sittings always end with an answer, unless memory
or the stack runs out. The rest is proved right whenever it gives an answer, but isn't proved never
to crash.

## What's only tested

**Accepting and refusing files.** Tests show that a well-formed file is accepted, and check the words
and the line of each refusal. They alone cover the other rules for names, such as finding a grade or
a requirement in one, and refusing a malformed line or a control character. The proofs also take on
trust how text is decoded and tidied, and when two spellings are the same name. Besides examples,
the tests draw files at random that use every form above, and then mistype each line in many ways.

**The printed pages.** Opening the files, `--course`, putting each verdict under the right applicant
and all the wording are only tested, apart from an explanation's verdict and the figures on its
`Fails test` lines. One test plays a clerk who has only the printed checklists. On small random
files, it checks every line that `explain` and `shortlist` print against trying every choice of
sittings and every way to fill the places. Another runs the example above.

**Speed.** A course of nine places compiles in under a second with up to 200 subjects, and in about
three with 1,000 subjects and all 511 possible tests. Finding implied tests is an exhaustive search,
so a contrived course could take longer. For 100,000 applicants with three sittings each, a command
takes two or three seconds on the sample courses, and up to about ten on a course with 511 tests.
The choices grow with the cube of one applicant's sittings, so 200 sittings at a limit of three can
take two seconds, 430 MB of memory and 200 MB of explanation.

## Working on the code

Run `stet test` as you work, and `.ci/run` before you finish. NOTES.md has the rules that a change
has to keep. These are the modules in src/, in the order that data goes through them.

| Job | Modules |
|-|-|
| Reading the files | `statements`, `sections`, `name_rules`, `courses` (with its parts in courses/) and `applicants` |
| Defining the terms | `grades`, `requirement` and `counting` |
| Compiling and judging | `checklist` has the main claims. It uses `hall` and `matching`, which prove Hall's theorem, and `implied` and `cover`, which drop needless tests |
| Deciding who passes | `sittings` chooses sittings, `outcome` decides, and `shortlist` makes the lists |
| Printing | `report` and `main` |

A new test goes in the first of these files that fits.

| If it tests | it goes in |
|-|-|
| whole files that are drawn at random | reading.tests for how they're read, or clerk.tests for what's printed |
| which names are allowed | name_rules.tests |
| any other rule of a file, such as where a limit can go | statements.tests, courses.tests or applicants.tests |
| what a command prints, or one of its options | checklist_command.tests, explain_command.tests or shortlist_command.tests |
| opening the files, or how any command reports a mistake | main.tests |
| a function of the module x | x.tests |
| the built program on a very large input | test/largest.sh |

readme.tests runs this page's example. helpers.tests, drawn.tests and model.tests hold what the other
tests share, which is a way to run `main`, the random files, and a slow model of the rules.

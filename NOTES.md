# Notes

## Open questions
- **How short is a "short requirement"?** Hall's condition has a test for every set of places, so
  the work doubles with each place. A course may have up to nine places, which is as many subjects
  as one WAEC or NECO sitting holds. A longer one is refused.
- **Is there a limit on sittings?** Many polytechnics accept at most two. SPEC.md says that an
  applicant passes exactly when their subjects fill the places, so every sitting given is used.
- **Should a sitting carry its candidate's name or number?** If an `applicant:` line is deleted or
  commented out, its sittings go to the applicant above, who may pass on them. That's only noticed
  if two sittings have the same name. The lines under a lost `course:` go to the course above.
- **Can a subject have two names?** Slips may say `Maths` and `Mathematics`, or `Book Keeping` and
  `Bookkeeping`. The program refuses a name that isn't under `subjects:`, and takes two that are
  there for two subjects. So the slips have to be retyped to one name. Aliases would spare that.
- **Should a name under `subjects:` be checked?** Anything there is a subject, even a `# remark` at
  the end of the line, or a line that follows a stray comma and has lost its colon. Such a subject
  is printed under `any subject`, but changes no verdict unless a slip names it.
- **Which grades?** SPEC.md names none. The program uses the WAEC and NECO scale, A1 to F9, where a
  credit is C6 or better and a pass is E8 or better.

## Rules that must always hold
1. Nobody whose subjects can fill all the places at the required grades is rejected.
2. Nobody is passed unless their subjects fill all the places, with no subject used twice.
3. A subject taken in several sittings counts once, at its best grade.
4. Every rejection names a test that really failed.
5. The tests give the same answer in any order.
6. No test on a checklist is implied by the others, so a clerk does no needless work.
7. A misspelled subject or grade is refused, and never silently costs an applicant a place.
8. A course's places are the ones that its lines ask for, and an applicant's results are the ones on
   their own slips. No line of a file is silently lost.

## Other rules
- A file with a mistake is refused whole, with the line where the faulty statement begins, and no
  checklist or verdict is printed.
- Every subject on a result slip has to be under `subjects:`, even if no course asks for it. Leave
  out a result that's absent or withheld.
- `any subject` includes those that the course's other lines name, though none counts twice. If "two
  others" has to exclude the sciences, list the ones that are allowed.
- A course is refused if it asks for nothing, or if nobody could fill its places.
- Two subjects, lists, courses or applicants can't share a name, nor can two of one applicant's
  sittings, and a sitting can't have a subject twice. Tell namesakes apart by their exam numbers.
- A name can have a colon in it, but mustn't hide another line. So a course's name is refused if it
  has words such as `1 at credit`, an applicant's or a sitting's if it has a subject followed by a
  grade, and a sitting's if its first word is `applicant` and more words follow.
- An applicant needs at least one sitting, and each file at least one course or applicant.
- Files are UTF-8. Outside a comment, a mark that changes the direction of text is refused, and so
  is a control character that isn't white space.
- Other invisible characters, such as a zero-width space, a soft hyphen or a byte-order mark, are
  ignored wherever they are, and aren't printed.
- Lines end with LF or CR LF. Any other line break with text on both sides, such as a lone CR, is
  refused, even in a comment.
- Tests are numbered from the smallest count up, and `explain` uses the same numbers. Where either
  would do, several small tests are kept in place of one large one.
- If the places can be filled in several ways, `explain` shows one, which needn't use the best grades.

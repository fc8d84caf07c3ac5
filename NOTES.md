# Notes

## Open questions
None.

## Rules that must always hold
1. Nobody is rejected if a choice of sittings that the course allows fills all its places at the
   required grades. A course with no limit allows all of an applicant's sittings together.
2. Nobody is passed unless their subjects fill all the places, with no subject used twice, from no
   more sittings than the course allows.
3. A subject taken in several sittings counts once, at its best grade in the sittings being used.
4. Every rejection names a test, and each test named really failed on the sittings it's shown for.
5. The tests give the same answer in any order.
6. No test on a checklist is implied by the others, so a clerk does no needless work.
7. A misspelled subject or grade is refused, and never silently costs an applicant a place.
8. A course's places and its limit are the ones that the file gives it, and an applicant's results
   are the ones on their own slips. No line of a file is silently lost.
9. `shortlist` passes exactly those whom `explain` passes, once each.
10. With `--reasons`, every applicant appears exactly once under each course shown, as passed or as
    rejected. The option never changes who passes, or their order.
11. No file is accepted if a name breaks one of these rules, which ignore case:
    - No name has a colon.
    - The name of a course, a subject or a list doesn't have `sitting` anywhere in it.
    - A sitting's name begins with a letter or a digit, and has no comma, and no `applicant`
      anywhere in it.
    - An applicant's or a sitting's name doesn't have one of the nine grades as a word, which is a
      run of letters and digits. Letters include accented ones.
12. No file is accepted if a course's last line is `sittings:`, and a blank line comes anywhere
    between it and the course's line before. A comment is neither blank nor one of those lines.

Rules 7 and 8 take each line as it's typed. The owner accepts that no rule catches every mistake,
and README.md lists those that can still go unnoticed.

## Other rules
- A file with a mistake is refused whole, with the line where the faulty statement begins, and no
  checklist or verdict is printed.
- Every subject on a result slip has to be under `subjects:`, even if no course asks for it. Leave
  out a result that's absent or withheld.
- `any subject` includes those that the course's other lines name, though none counts twice. If "two
  others" has to exclude the sciences, list the ones that are allowed.
- A course is refused if it asks for no subjects, or if nobody could fill its places.
- The general `sittings:` line can be anywhere before the first course, even above `subjects:`. A
  limit is written as just `1`, `2`, `3` or `any`, so `02` and `two` are refused.
- For someone who fails even with all their sittings, `--reasons` counts all of them, as `explain`
  does, though the course may allow fewer.
- Choices of sittings are ordered by their first sitting, then their second, then their third. So
  the first with the fourth comes before the second with the third.
- A sitting can't have a subject twice.
- An applicant needs at least one sitting, and each file at least one course or applicant.
- Files are UTF-8. Outside a comment, a mark that changes the direction of text is refused, and so
  is a control character that isn't white space.
- Other invisible characters, such as a zero-width space, a soft hyphen or a byte-order mark, are
  ignored wherever they are, and aren't printed.
- Lines end with LF or CR LF. Any other line break with text on both sides, such as a lone CR, is
  refused, even in a comment.
- Tests are numbered from the smallest count up, and `explain` uses the same numbers. Where either
  would do, several small tests are kept in place of one large one.
- If the places can be filled in several ways, `explain` shows one, which needn't use the best grades.

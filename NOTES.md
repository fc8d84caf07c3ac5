# Notes

## Rules that must always hold
1. An applicant passes exactly when some choice of sittings that the course allows fills all its
   places at the required grades, with no subject used twice. A course with no limit allows all the
   sittings together. A subject counts once, at its best grade in the sittings being used.
2. Every rejection names a test, and each test named really failed on the sittings it's shown for.
3. A checklist's tests give the same answer in any order, and none is implied by the others.
4. `shortlist` passes exactly those whom `explain` passes, once each, and in the same order with or
   without `--reasons`. That option adds each of the others once, under every course shown.
5. No line of a file is silently lost or misread. A course's places and its limit are the ones that
   the file gives it, an applicant's results are the ones on their own slips, and a misspelled
   subject or grade is refused. This takes each line as it's typed, so it doesn't cover what
   README.md lists under "What can still go unnoticed".
6. No file is accepted if it breaks one of the "Rules for names" in README.md, or if a course's last
   line is a limit that a blank line sets apart from the course's line before.

## Other rules
- A file with a mistake is refused whole, with the line where the faulty statement begins, and no
  checklist or verdict is printed.
- A file needs at least one course or applicant, a course at least one place, and an applicant at
  least one sitting. A course that nobody could enter is refused.
- Every subject on a result slip has to be under `subjects:`, even if no course asks for it, and
  can be on that slip only once. Leave out a result that's absent or withheld.
- `any subject` includes those that the course's other lines name, though none counts twice. If "two
  others" has to exclude the sciences, list the ones that are allowed.
- The general `sittings:` line can even be above `subjects:`. A limit that's written as `02` or
  `two` is refused.
- Files are UTF-8, and their lines end with LF or CR LF. Any other line break with text on both
  sides, such as a lone CR, is refused, even in a comment.
- Outside a comment, a mark that changes the direction of text is refused, and so is a control
  character that isn't white space. Other invisible characters, such as a zero-width space, a soft
  hyphen or a byte-order mark, are ignored wherever they are, and aren't printed.
- Tests are numbered from the smallest count up, and `explain` uses the same numbers. Where either
  would do, several small tests are kept in place of one large one.
- Choices of sittings are ordered by their first sitting, then their second, then their third. So
  the first with the fourth comes before the second with the third.
- If the places can be filled in several ways, `explain` shows one, which needn't use the best grades.

# Notes

## Rules that must always hold

1. A field is kept in one region, which may read it, and its values are only ever written to that
   region's folder. That goes for a value that a report's filter compares it with, too.
2. Nobody is shown a value that their region may not read, or what a filter compares such a field with.
   A period is as restricted as its date, except as a plain column beside totals that an administrator
   allowed.
3. Nobody gets a result that was computed from, filtered by or joined on a field that their region
   may not read, except a total that an administrator allowed. They're told which field is in the way.
4. No step of a plan handles a value in a region that may not read it, and that includes turning a
   date into a period.
5. A permitted report gives exactly the rows that a single store would.
6. A write is saved in all of its regions or in none, and one that was acknowledged is never lost.
7. A clerk can't write or erase a value that their region may not read, or regroup a record under an
   allowance that tells their region of one.
8. A sum of a field that's hidden from its caller is only made of an allowance's whole groups, none of
   them small.
9. If a date is hidden from a region, and its allowances name only one period of it, nothing that it's
   told depends on the day within that period.
10. Every region may use a record's id in a report, and see what a filter compares it with, whichever
    regions have since been dropped. A refusal never names an id, and no allowance covers one.
11. No record is added by emptying fields, or by a region that may read nothing of its type.
12. A page never starts over without saying so.
13. However full the server has let itself get, permitted deleting and emptying work, before and after
    a restart, within the limits that README.md gives under [A full server](README.md#a-full-server).

## Other rules

Types:
- A type can gain fields, and change its readers and allowances, which applies to saved reports at
  once. A field can't be dropped, moved or given another kind (409). A type can only be deleted
  while it has no records and no report uses it (409).
- An allowance gets 400 if it breaks a sum down by the summed field, or names `@id`.

Writes:
- If a write has a record twice, the later value is saved, but each of them has to be permitted.
- A write or a deletion that's under way when its key is revoked, or its region loses the right to it,
  is refused.
- Saving records or a report again under the same `idempotency-key` gets 409 `already_done`, even if a
  record has since been deleted. Deleting a record, a report or a type again gets 404.

Reports:
- Every analyst can see and run every report, but only those of the region that defined it can replace
  it, and only they or an administrator can delete it. A report can be saved by a region that may not
  run it.
- Only `=` and `!=` can compare with null.
- A period is only read as it's written, so `2026-W7` and `2026-q1` get 400. The first two days of the
  year 0 are in the week `-0001-W52`.
- An allowed total is still refused if no one region may read the totaled field together with those
  that it's filtered, joined and grouped by.
- If several fields are in a report's way, or two can't be used together, the refusal names one. If no
  region could look for a sum's small groups, it names the summed field. `restricted` comes before
  `group_too_small`.

Sizes:
- Names have 1 to 64 small letters, digits, `_` or `-`. An id has up to 100 letters, digits, `_`, `-` or
  dots, and doesn't begin with a dot.
- A number has up to 4 decimal places and is never rounded. A text has up to 4,000 bytes, and is
  compared by its code points.
- A type has up to 200 fields. A write has up to 2 MB, 10,000 records and 50,000 values (413).
- A page's `limit` is 1 to 1,000, and 100 if it's left out.
- A report has up to 7 joins, 50 filters and 50 columns. One with over a million rows gets 422 and is
  never cut short. So does one where a type or a join has over a million combinations of the fields and
  ids that are shown or joined on. A run may use 60 s of CPU time and 2 GiB. That includes looking for
  small groups, which takes one more scan for each allowance that's tried.

Regions:
- A region can be added to `REGIONS` at a restart, but not dropped while a type or a key names it. A new
  one has no folder yet, so leave `DATA_THERE` unset that once.

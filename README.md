# Fields That Stay Home

This is an HTTP service for a company that has promised to keep certain data in certain countries, and
still wants reports on all of it. Each *region* has a folder of its own, and a value is only ever saved
in the folder of its field's region.

- An *administrator* defines types of records, and says where each field is kept and may be read. A
  field is *hidden* from any other region. They also issue keys, each for one region and one role.
- A *clerk* saves records.
- An *analyst* saves and runs reports. They get either the rows, with a *plan* of what ran where, or the
  name of the hidden field that prevents the report.

A result is as restricted as every field that went into it. The one exception is an *allowance*, by which
an administrator lets a region have certain totals of hidden fields, such as the sum of the costs by plant.

## An example

Run these commands in one bash shell, from the top of the project. They need `stet`, `openssl` and
`curl`. First start a server with three regions, on an empty folder.

```sh
stet build
ADMIN=$(openssl rand -hex 16)
DATA=$(mktemp -d) REGIONS=de,fr,us ADMIN_TOKENS=ada:$ADMIN tmp/main > server.log 2>&1 &
curl -s -o /dev/null --retry 5 --retry-connrefused 127.0.0.1:8080/healthz

call() {
  curl -s -X $2 127.0.0.1:8080$3 -H "Authorization: Bearer $1" \
    -H 'Content-Type: application/json' ${4:+-d "$4"} -w '\n'
}
hire() {
  call $ADMIN POST /keys "{\"holder\": \"$1\", \"region\": \"$2\", \"role\": \"$3\"}" |
    sed 's/.*"token":"\([^"]*\)".*/\1/'
}
KAI=$(hire Kai de clerk)
SAM=$(hire Sam us analyst)
```

The administrator defines batches, whose alloy and cost stay in Germany. The entry in `totals` is an
allowance, which lets the US have the sum of the costs by plant. Then Kai saves three batches.

```sh
call $ADMIN PUT /types/batch '{
  "fields": {
    "plant": {"kind": "text",   "kept_in": "us", "read_in": ["de", "fr", "us"]},
    "alloy": {"kind": "text",   "kept_in": "de", "read_in": ["de"]},
    "cost":  {"kind": "number", "kept_in": "de", "read_in": ["de"]}},
  "totals": [{"read_in": ["us"], "sum": ["cost"], "by": ["plant"]}]}'

call $KAI POST /types/batch/records '{"records": [
  {"id": "b1", "fields": {"plant": "Ulm", "alloy": "X-17", "cost": 10.25}},
  {"id": "b2", "fields": {"plant": "Ulm", "alloy": "Y-2", "cost": 4}},
  {"id": "b3", "fields": {"plant": "Ulm", "alloy": "Y-2", "cost": 7}}]}'
```

Sam, in the US, saves a report and runs it.

```sh
call $SAM PUT /reports/costs '{"from": "batch",
  "columns": [{"field": "batch.plant"}, {"total": "sum", "field": "batch.cost"}]}'
call $SAM GET /reports/costs/results
```

Sam gets `"rows":[["Ulm",21.25]]`. The `plan` beside them shows that the plants went to Germany for a
*tally*, which is the step that counts records and adds up their values. Only the totals came back.
With fewer than three batches at Ulm, the sum would say too much, and Sam would get 403 `group_too_small`.

No allowance names the alloy, so this report gets 403 with `"field":"batch.alloy"`. The last line stops
the server.

```sh
call $SAM PUT /reports/x17 '{"from": "batch",
  "where": [{"field": "batch.alloy", "op": "=", "value": "X-17"}],
  "columns": [{"field": "batch.plant"}]}'
call $SAM GET /reports/x17/results
kill $!
```

Totals can still give single values away, so read
[What an allowance lets out](#what-an-allowance-lets-out) before you grant one.

## Reference

[NOTES.md](NOTES.md) has the rules that must always hold, the limits on sizes and some finer points.

### Settings and folders

The server listens on `HOST` and `PORT` (127.0.0.1 and 8080), and saves under `DATA` (data). There,
`regions/de` and the like hold the values, and the `catalog` holds keys, definitions and record ids. Back
up each folder in its own region, with the server stopped. It won't start on folders that disagree about
which values were written. All of the data is also held in memory, whose limit is `STET_MEMORY` or else
the machine's.

### Routes

| Route | Who | Notes |
|-|-|-|
| `POST /keys`, `GET /keys`, `DELETE /keys/:id` | administrator | |
| `PUT /types/:name`, `DELETE /types/:name` | administrator | A field is a `text`, `number`, `date` or `boolean`. |
| `GET /types`, `GET /types/:name` | anyone signed in | |
| `POST /types/:name/records` | clerk | It saves all of its records or none. Fields that it leaves out stay as they were, and null empties one. |
| `DELETE /types/:name/records/:id` | clerk, administrator | A clerk's region has to be able to read every field of the type. |
| `GET /types/:name/records/:id`, `GET /types/:name/records?limit=&from=` | clerk, analyst | Hidden fields are listed as `withheld`. |
| `PUT /reports/:name`, `GET /reports/:name` | analyst | |
| `GET /reports`, `DELETE /reports/:name` | analyst, administrator | The list has only names. |
| `GET /reports/:name/results`, `GET /reports/:name/plan` | analyst | These give the rows and the plan, or the plan alone. |
| `GET /healthz` | anyone | |

An error is `{"error": code, "message": …}`, with a `field` if it's about one.

In a write, an entry adds its record if it has `"fields":{}` or any value but null. That gets 403
`restricted` if the clerk's region may read none of the type's fields. If an entry gives only nulls, and
its record neither exists nor is added by another entry, the whole write gets 404 with that id in the
message. A 400 or 403 comes first.

To list records, pass each page's `next` as `from`, until it's null. A `next` works for any caller, after a
restart, and after its record is deleted. A missing or empty `from` gives the first page, and any other
that isn't a `next` of that type gets 400. A page ends early at about 2 MB.

### Reports

- `from` is a type. Each of `join` is an inner join, as in
  `{"type": "plant", "as": "p", "on": {"name": "batch.plant"}}`, where `as` is optional.
- Each of `where` compares a field with a value, by `=`, `!=`, `<`, `<=`, `>` or `>=`. A missing value
  matches no join and passes no filter but `= null`.
- Each of `columns` is a field, the `count` of rows, or a field's `sum`, `min` or `max`. If there are
  totals, the plain columns group them. Rows are sorted by the plain columns, with nulls first.
  Totals skip missing values, and the sum of none is 0.
- A date has four *periods*: `batch.made:week`, `:month`, `:quarter` and `:year`. Their values look like
  `"2026-W07"` (ISO 8601), `"2026-02"`, `"2026-Q1"` and `"2026"`, or are null if the date is missing. One
  can stand wherever its date can, but is only compared with the same sort of period, in time order. A
  period with no records gets no row.
- `batch.@id` is a record's id. It can stand wherever a text field can, as in
  `"on": {"@id": "inspection.batch"}`, and is never null. A field that's called `id` is an ordinary one.
  To find the records that lack a value, list their ids under a filter of `= null`.

### Allowances

A region may have a result if it may read every field that the report shows, filters by, joins on or
totals. The regions in an allowance's `read_in` may also have the count and the sums in `sum`, as long as
the report only filters, joins and groups that type by what `by` *covers*.

- A field covers itself, and a date covers its periods too. `by` may name one period of a date instead,
  as in `made:month`. A month also covers quarter and year, and a quarter also covers year. Nothing covers
  `@id`, so a type that's filtered, joined or grouped by its id gets no exception.
- No allowance lets a hidden field be shown or joined on, or its `min` or `max` be taken. A readable
  field's `min` or `max` can stand beside an allowed total, but under a filter on a hidden field, `by`
  has to cover both.
- Beside totals, a hidden date's period can be a plain column exactly when a filter on it is permitted.
  Each total of that type then needs an allowance, even if its field is readable. Such a period can't be
  listed without totals, joined on, or put under `min` or `max`. A refusal names the date.

An allowance's *groups* are the type's records, split by all of its `by`, whatever the report uses. Null
is a value like any other, and an empty `by` makes one group. A group is *small* for a field if some of its
records hold a value there, but fewer than the allowance's `min_group`. That's 1 to 1,000,000, and 3 if
it's left out.

- A region only gets a hidden field's sum if some allowance that permits it has no small group among
  those that pass the filters on that use of the type. Joins make no difference. Otherwise the results get
  403 `group_too_small`, which names the field and not the group. No row is ever dropped or blanked.
- With a `min_group` above 1, some one region has to be able to read that field and all of `by`, or the
  allowance doesn't permit the sum.
- Counts and the sums of readable fields have no smallest group. Asking for the plan alone doesn't look
  at the groups.
- If an allowance names a field that's hidden from one of its regions, that region's clerks may only
  give its `by` fields when they add a record. To change, fill or empty one later is to *regroup* the
  record, and gets 403 `restricted`. They may send the present value again, or correct a date within its
  period under each such allowance.

### Plans

A `scan` reads and filters fields where they're kept, and turns dates into periods. A `check` looks for an
allowance's small groups, and sends on only its `verdict`. Once every hidden sum has passed one, a `tally`
counts and sums a type's records, and each field's `min` or `max` gets a tally of its own. Checks and
tallies run in a region that may read all that they need, and ids are scanned there. Then `join`, and
`total` or `list`, run in the caller's region. `transfers` lists what crosses each border, and its
`allowed_totals` names the fields and periods that are hidden from the other side.

## What is proved, and what is only tested

`stet prove` checks the proofs, and `stet test --scripts` runs the tests. The proofs hold for any
definitions and saved values. They start once a request has been read and its caller's region looked up.
They take the store library's word for what it does, and don't show that nothing panics. They also rely on
two jobs that are only tested: that a value keeps its meaning through JSON, and that a saved date is given
its right period, with nothing left of the day. The numbers are those of the rules in NOTES.md.

1. **Where values are saved.** It's proved that each value of a write or a filter is addressed to its own
   field's region, that the catalog's part of a filter has no field's value, and that no change to a type
   drops or moves a field. That a folder is only sent its own values is checked on every write. It's only
   tested that the routes pass on the right values, that a type with records can't be deleted, and that
   no value turns up in another folder or the log.
2. **What's shown.** It's proved that a hidden value makes no difference to a record, a page or a report's
   definition, or to their refusals. It's only tested that those replies are right, and that no other
   route gives a value away.
3. **Who gets a result.** It's proved that a report only runs if the rules under "Allowances" permit it.
   Once its names are looked up, it's only refused a plan if they don't, or if no one region could work
   out or check a total. The refusal names a hidden field that the report uses. It's only tested that
   valid names are accepted, that this field is in the way, and that results tell a region no more than
   its own fields, its allowed totals and which groups are small.
4. **Plans.** It's proved that a scan only reads ids and its own region's fields, and that each tally and
   check runs where all of its fields may be read. It's only tested that the plan that's shown describes
   this, and lists every crossing.
5. **A single store's rows.** It's proved that the tallies count and sum exactly the records that pass the
   filters, that a join pairs exactly the groups that match, and that two dates get the same period exactly
   when they share it. Handing each step's output to the next, making the final totals and sorted rows,
   how periods are written, and that compared values are of one kind are only tested. Whole results are
   compared with a plain single store's for thousands of made-up reports.
6. **All of a write or none.** A write is first *staged* in its folders, and then *committed* by one change
   to the catalog. It's proved that a folder shows none of it until then and all of it afterwards, and
   that it's only committed once every value is reported staged. It's only tested that these pieces work
   together and lose no acknowledged write, through crashes, bad disks and concurrent callers.
7. **What a clerk can't do.** It's proved that the steps which commit a write or a deletion refuse to
   write or erase a hidden value, or to regroup a record, by the type as it is then. It's only tested that
   the routes take those steps with the right saved values, and that a refusal saves nothing.
8. **No small groups.** It's proved that no rows are returned unless each hidden sum has an allowance with
   no small group among those that pass the filters, that `group_too_small` is only given if one hasn't,
   and that a tally keeps groups whole. It's only tested that the later steps do too.
9. **A hidden date's day.** It's proved that moving a record within its one allowed period changes none of
   the values that tallies and checks take from it. It's only tested that the rows and refusals are
   then the same.
10. **Ids.** It's proved that no restriction is blamed on an id, and that a permitted report which shows,
    filters by or joins on `batch.@id` uses no hidden field of `batch`. That holds for each alias
    separately, so it doesn't rule out joining a type to itself. How `@id` is read and shown is only tested.
11. **Which records are added.** It's proved that the step which commits a write adds exactly the records
    that it asks for, and none for a region that may read nothing of the type. It's only tested that the
    route takes that step, and accepts the writes that it should.

Pages (12), a full server (13), who may call each route, the wording of refusals and the limits on sizes
are only tested.

## Accepted limits

### What an allowance lets out

Even with a smallest group, an allowance's regions can learn single values in these ways:

- Totals from before and after a write differ by the value that was added, changed or deleted.
- Allowances can overlap. If Ulm has four batches, and three of them are all of line A's, the total by
  plant less the total by line is the fourth's cost. A grand total overlaps with any other.
- Weeks overlap with months. November's total less those of its whole weeks may be one batch's cost, and
  shows that it was made in the days left over.
- A clerk whose region has no such allowance can regroup a record, and the totals move by its value.
- Counts under filters with `<` and `=` find the values of a hidden field in `by`, and what another
  region's report compares it with. To keep a date's days secret, name only one period of it.
- Totals can show which record has which of those values. If b1, b2 and b3 have a readable 1, 2 and 4
  tons, a sum of 5 under `alloy = "X"` picks out b1 and b3. So can a join of the type to itself, on
  readable fields in `by` that tell its records apart.
- Zeros count towards `min_group`, so a group with the costs 0, 0 and 77 gives 77.

A `min_group` of 1 gives a lone record's value outright, and an analyst can find out which group is small
by trying filters. Taking a region out of a field's `read_in` doesn't withdraw an allowance. A field that
none of a region's allowances names stays hidden from it, whatever it writes.

### A full server

The server is *full* once its data takes two thirds of the memory limit less 40 MB, which is 131 MB of
256 MB. The higher figure that it logs at the start isn't the one that counts.

- A write that adds a record, gives any value but null, or saves a report then gets 507 `memory`. Repeating
  a write of values under its `idempotency-key` also gets 507, rather than 409.
- An administrator has another 32nd of the limit, for new keys and new or larger types.
- Deleting, emptying fields and narrowing a type still work, since the rest of the memory is kept for them.
- That's room for two of the largest writes at a time. More of them, or a large report beside one, can get
  a 5xx, so send such a write again. A large report can get one too.
- Deleting and emptying still accept an `idempotency-key`. Each key takes about 200 bytes for a day, so
  very many of them can use up that room.
- Large writes are slower near the limit. Memory that's freed in scattered pieces may only count as free
  after a restart.
- With a limit of under 96 MB, the data may take a quarter of it, and the largest writes may not fit.
- Data that an earlier version filled needs more memory once. Start the server with half as much again,
  delete or empty at least a third of the data, and then go back to the old limit.

### Other limits

- One process serves all regions, so values share its memory. How long a report takes, and whether it
  runs out of time or memory, isn't hidden.
- Every region knows the ids, what filters compare them with, the number of records, and the names of
  types, fields and reports. A secret serial number belongs in a field.
- A caller's region is their key's, wherever they connect from.
- There are no quotas, since a key can be revoked. One analyst can hold up everyone's reports, and one
  clerk can fill the memory.
- A deleted value stays in its own region's folder for a while, which can be a day.
- Restoring an old catalog brings back its keys, readers and list of records, if no value was written since.
- A region that was dropped can only be added back with its old folder.
- A different write under an `idempotency-key` that's already been used gets 409, and isn't saved.
- A report with few rows can still be too large. It gets 422 if it joins over a million records by id,
  or if an early join makes over a million pairs, so the order of its joins can matter.
- A report can run out of memory (507). Listing a million records with ten columns does, and so does
  the `min` or `max` of 9 million different numbers or 300,000 of the longest texts.
- If no one region could work out a total, opening up the field that the refusal names may not help.

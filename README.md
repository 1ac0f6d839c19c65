# Fields That Stay Home

An HTTP service where each field has permitted regions. Each region has a folder of its own, and a
value is only saved in the folder of its field's region. A saved report is planned for whoever runs
it, and gives either its rows along with that plan, or the name of the field that prevents it.

## Running it

    stet build
    export ADMIN=$(openssl rand -hex 16)
    REGIONS=de,fr,us ADMIN_TOKENS=ada:$ADMIN tmp/main &

It listens on `HOST`:`PORT` (127.0.0.1:8080). Under `DATA` (data), `regions/de` and the like hold the
values, and `catalog` holds keys, definitions and record ids. Back up each folder in its own region,
with the server stopped. It won't start on folders that disagree about which values were written. An
old catalog does bring back old keys and readers, if no value was written since. A deleted value stays
in its own region's folder for a while, which can be a day.

## An example

An administrator issues keys, and defines a type. Costs are kept in Germany, but the US may have
their totals by plant.

    call() { curl -s -X $2 127.0.0.1:8080$3 -H "Authorization: Bearer $1" ${4:+--json "$4"}; echo; }
    token() { sed 's/.*"token":"\([^"]*\)".*/\1/'; }

    KAI=$(call $ADMIN POST /keys '{"holder": "Kai", "region": "de", "role": "clerk"}' | token)
    SAM=$(call $ADMIN POST /keys '{"holder": "Sam", "region": "us", "role": "analyst"}' | token)
    call $ADMIN PUT /types/batch '{
      "fields": {
        "plant": {"kind": "text",   "kept_in": "us", "read_in": ["de", "fr", "us"]},
        "alloy": {"kind": "text",   "kept_in": "de", "read_in": ["de"]},
        "cost":  {"kind": "number", "kept_in": "de", "read_in": ["de"]}},
      "totals": [{"read_in": ["us"], "sum": ["cost"], "by": ["plant"]}]}'

    call $KAI POST /types/batch/records '{"records": [
      {"id": "b1", "fields": {"plant": "Ulm", "alloy": "X-17", "cost": 10.25}},
      {"id": "b2", "fields": {"plant": "Ulm", "alloy": "Y-2", "cost": 4}},
      {"id": "b3", "fields": {"plant": "Ulm", "alloy": "Y-2", "cost": 7}}]}'

    call $SAM PUT /reports/costs '{"from": "batch",
      "columns": [{"field": "batch.plant"}, {"total": "sum", "field": "batch.cost"}]}'
    call $SAM GET /reports/costs/results

Sam gets `"rows":[["Ulm",21.25]]`. The `plan` beside them shows that the plants went to Germany, were
tallied with the costs there, and came back as totals. With only two batches he'd get 403
`group_too_small`. (Totals can still give single costs away: see
[What an allowance lets out](#what-an-allowance-lets-out).) This one is refused, with 403 and
`"field":"batch.alloy"`:

    call $SAM PUT /reports/x17 '{"from": "batch",
      "where": [{"field": "batch.alloy", "op": "=", "value": "X-17"}],
      "columns": [{"field": "batch.plant"}]}'
    call $SAM GET /reports/x17/results

For cost by month, the type gains a date and an allowance by its month. Here even the days stay in
Germany.

    call $ADMIN PUT /types/batch '{
      "fields": {
        "plant": {"kind": "text",   "kept_in": "us", "read_in": ["de", "fr", "us"]},
        "alloy": {"kind": "text",   "kept_in": "de", "read_in": ["de"]},
        "cost":  {"kind": "number", "kept_in": "de", "read_in": ["de"]},
        "made":  {"kind": "date",   "kept_in": "de", "read_in": ["de"]}},
      "totals": [{"read_in": ["us"], "sum": ["cost"], "by": ["plant", "made:month"]}]}'

    call $KAI POST /types/batch/records '{"records": [
      {"id": "b1", "fields": {"made": "2026-11-02"}},
      {"id": "b2", "fields": {"made": "2026-11-17"}},
      {"id": "b3", "fields": {"made": "2026-11-30"}}]}'

    call $SAM PUT /reports/monthly '{"from": "batch",
      "columns": [{"field": "batch.made:month"}, {"total": "sum", "field": "batch.cost"}]}'
    call $SAM GET /reports/monthly/results

Sam gets `"rows":[["2026-11",21.25]]`. He may have it by quarter or by year too, but not by week or day.

To find the records that lack a value, list their ids under a filter of `= null`:

    UTE=$(call $ADMIN POST /keys '{"holder": "Ute", "region": "de", "role": "analyst"}' | token)
    call $KAI POST /types/batch/records '{"records": [{"id": "b4", "fields": {"plant": "Ulm"}}]}'

    call $UTE PUT /reports/undated '{"from": "batch",
      "where": [{"field": "batch.made", "op": "=", "value": null}],
      "columns": [{"field": "batch.@id"}, {"field": "batch.plant"}]}'
    call $UTE GET /reports/undated/results

Ute gets `"rows":[["b4","Ulm"]]`. Sam would get 403, since the US may not read the date.

## Routes

| Route | Who | |
|-|-|-|
| `POST /keys`, `GET /keys`, `DELETE /keys/:id` | administrator | A key is for one region, and for a `clerk` or an `analyst` |
| `PUT /types/:name`, `DELETE /types/:name` | administrator | A field is a `text`, `number`, `date` or `boolean` |
| `GET /types`, `GET /types/:name` | anyone signed in | |
| `POST /types/:name/records` | clerk | Adds or changes records, all or none. Fields that it leaves out stay as they were, and null empties one |
| `DELETE /types/:name/records/:id` | clerk, administrator | A clerk's region has to be able to read every field of the type, whatever the record holds |
| `GET /types/:name/records/:id`, `GET /types/:name/records?limit=&from=` | clerk, analyst | Fields that the caller may not read are listed as `withheld`. Pass a page's `next` as `from`, until it's null. A page of large records ends early, at about 2 MB |
| `PUT /reports/:name`, `GET /reports/:name` | analyst | |
| `GET /reports`, `DELETE /reports/:name` | analyst, administrator | The list has only names. An administrator may delete any region's report |
| `GET /reports/:name/results`, `GET /reports/:name/plan` | analyst | The rows and the plan, or the plan alone |
| `GET /healthz` | anyone | |

In a write, an entry with `"fields":{}`, or with any value that isn't null, adds its record if that's new.
One that names fields and gives null for all of them never does. If its id doesn't exist, and no other entry
of the write adds it, the whole write gets 404 `not_found`, with that id in the message, and nothing is
saved. A 400 or 403 comes first. A write that would add a record gets 403 `restricted`, naming one of the
type's fields, unless the clerk's region may read at least one of them.

A missing or empty `from` gives the first page. Any other that isn't a `next` of that type gets 400. A
`next` works for any caller, after a restart, and after its record is deleted.

An error is `{"error": code, "message": …}`, with a `field` if it's about one.

## Reports

- `from` is a type. Each of `join` is an inner join, as in
  `{"type": "plant", "as": "p", "on": {"name": "batch.plant"}}`, where `as` is optional.
- Each of `where` compares a field with a value, by `=`, `!=`, `<`, `<=`, `>` or `>=`. A missing value
  matches no join and passes no filter but `= null`.
- Each of `columns` is a field, the `count` of rows, or a field's `sum`, `min` or `max`. If there are
  totals, the plain columns group them. Rows are sorted by the plain columns, with nulls first.
  Totals skip missing values, and the sum of none is 0.
- A date has four *periods*: `batch.made:week`, `:month`, `:quarter` and `:year`, with values such as
  `"2026-W07"` (ISO 8601), `"2026-02"`, `"2026-Q1"` and `"2026"`, or null if the date is missing. One can
  stand wherever its date can, and is as restricted. A filter or a join only compares it with the same
  sort of period, in time order. A period with no records gets no row.
- `batch.@id` is a record's id, which every type has. It can stand wherever a text field can, as in
  `"on": {"@id": "inspection.batch"}`, and is never null. Every region may read it, and sees what a filter
  compares it with, so put no secret there. A field that's called `id` is an ordinary one.

A region may have a result if it may read every field that the report shows, filters by, joins on or
totals. An entry in a type's `totals` makes an exception for the regions in its `read_in`. They may
have the count and the sums in `sum`, as long as the report only filters, joins and groups that type
by what `by` covers. Showing a field, joining on it or taking its `min` or `max` is never excepted. The
`min` or `max` of a field that the region may read can stand beside an allowed total. If the type is
filtered by a field that it may not read, `by` has to cover both.

`by` may name a period, as in `made:month`, and then can't name that date again. A field *covers* itself,
and a date all of its periods too. A month also covers quarter and year, and a quarter also covers year.
A week or a year covers only itself. Nothing covers `@id`, so a type that's filtered, joined or grouped
by its id gets no exception, and the refusal names the field that the region may not read.

A period of a date that the region may not read can be a plain column in a report with totals, exactly
when a filter on it would be permitted there. So the count needs an allowance, and so does each sum,
`min` and `max` of that type, even of a readable field. Such a period can't be listed without totals,
joined on, or put under `min` or `max`. A refusal names the date.

An allowance's *groups* are the type's records, split by all of the fields and periods in its `by`,
whatever the report uses. Null is a value like any other, and an empty `by` makes one group. A group is
*small* for a field if some of its records hold a value there, but fewer than the allowance's
`min_group` (1 to 1,000,000, and 3 if it's left out).

- A region only gets the sum of a field that it may not read if some allowance that permits it has no
  small group among those that pass the report's filters on that use of the type. Joins make no
  difference. Otherwise the results get 403 `group_too_small`, which names the field and not the
  group. No row is ever dropped or blanked.
- With a `min_group` above 1, an allowance only permits such a sum if one region may read that field
  and all of `by`. Without one, it's 403 `restricted`.
- Counts, and sums of fields that the region may read, have no smallest group. Asking for the plan
  alone doesn't look at the groups.
- If an allowance names any field that one of its regions may not read, that region's clerks may give
  its `by` fields only when they add a record, whatever `min_group` is. A write that changes, fills or
  empties one later gets 403 `restricted`. Sending the present value again is fine, and so is correcting
  a date within its period, if that keeps it in its group under each such allowance.

In a plan, a `scan` reads and filters fields where they're kept, and turns dates into periods. A `check`
looks for an allowance's small groups, in a region that may read the sum and all of `by`, and sends on
only its `verdict`. Once every hidden sum has passed one, a `tally` counts and sums a type's records in a
region that may read all it needs, and a field's `min` or `max` is taken from a tally of its own. Then
`join`, and `total` or `list`, run in the caller's region. `transfers` lists what crosses each border,
with the fields and periods that the other side may not read in `allowed_totals`. Ids are scanned in the
region of their tally.

## What an allowance lets out

**Even with a smallest group, an allowance's regions can learn single values in these ways:**

- **Totals from before and after a permitted write.** Their difference is the value that was added,
  changed or deleted.
- **Overlapping allowances.** If Ulm has four batches, and three of them are all of line A's, the total
  by plant less the total by line is the fourth's cost.
- **Allowances by both week and month,** which overlap in the same way. November's total less those of
  its whole weeks may be one batch's cost, and shows that it was made in the days left over.
- **Help from another region's clerk.** One whose region has no such allowance can move a record from
  one group to another, and the totals move by its value.
- **The values of a restricted field in `by`.** It's never shown, but counts under filters with `<` and
  `=` find its values. Matching counts can also give away what another region's report compares it
  with. To keep a date's days secret, name only one period of it, and never the date.
- **Which record has which of those values.** If b1, b2 and b3 have a readable 1, 2 and 4 tons, a sum of 5
  under `alloy = "X"` picks out b1 and b3. So can a join of the type to itself, on readable fields in `by`
  that tell its records apart.
- **Zeros, which count towards `min_group`.** A group with the costs 0, 0 and 77 gives 77.

A `min_group` of 1 gives a lone record's value outright. And though a refusal doesn't say which group is
small, an analyst can find that out by trying filters.

So only name a field in an allowance if you could accept that. Taking a region out of a field's
`read_in` doesn't withdraw an allowance. A field that none of a region's allowances names stays hidden
from it, whatever it writes.

## How sure it is

The numbers are those of the rules in NOTES.md. The proofs hold for any definitions and saved values.
They take the store library's word for what its tables and changes do. They don't show that nothing
panics, and they start after a request is read and its caller's region is looked up. A field is
*hidden* from a region that may not read it.

Two jobs that several of the proofs rely on are only tested:
- **Reading and writing values as JSON:** that every valid value is accepted, and keeps its meaning. It's
  proved that an accepted one is of its field's kind, and is only missing if it was sent as null.
- **Giving a saved date its period.** The calendar is proved (5), but not that it's applied to a record's
  date. So where a rule below speaks of a record's period, it takes that period to be the right one, with
  nothing left of the day.

**Where values are saved (1)**
- Proved: given a type, a clerk's values are only accepted if their region may read each field. All of
  them, and no others, are then made ready for saving, each addressed to its own field's region.
- Proved: a value that a report compares a field with is addressed to that field's region too, and so is
  the order to erase each of a deleted record's values.
- Proved: the part of a filter that goes in the catalog has the text that an id is compared with, and
  nothing that a field is.
- Proved for every route: no change to a type drops a field, moves it or gives it another kind, no key
  is edited, and a folder stays one region's. These are also checked at each change.
- Checked at run time: a folder is only sent its own region's values.
- Only tested: that the routes pass on the right type and values, that each part reaches its folder,
  that a write stops if its key or one of its fields is withdrawn partway, that a type with records can't
  be deleted (and so defined again elsewhere), and that no restricted value turns up in another folder or
  the log.

**What's shown (2)**
- Proved: a value that the caller's region may not read makes no difference to a record, a page of
  records or a report's definition, or to their refusals.
- Only tested: that those replies are right, and that no other route gives a value away. Scenes are
  played twice with different secrets: for a field with no allowance, for fields under one, for a field
  whose readers were narrowed, and with the outsiders writing and deleting.

**Who gets a result (3)**
- Proved: a report only runs if the rule under "Reports" permits the report that was saved, by its
  types as they are now, for the caller's region. For the smallest group, see (8).
- Proved: no allowance lets a restricted field be shown, grouped by or joined on, or its `min` or `max`
  be taken. The same goes for its periods, except as plain columns. It's only used at all in a report
  with totals, and if an allowance names both it and the caller's region. A filter or a column also has
  to be covered by such an allowance. That doesn't keep an allowed field's values hidden (see above).
- Proved: once a report's names are looked up, it's only refused a plan if the rule forbids it, or no
  one region may read all that one of its totals, or the check of a hidden sum, needs. The refusal names
  a field that the report uses and the caller's region may not read.
- Only tested: that this field is really in the way, that a valid report's names are accepted, and that
  results tell a region no more than its own fields and allowed totals do, apart from whether a group
  is small.

**Plans (4)**
- Proved: each scan reads only ids, and fields that are kept in its own region. It feeds a tally in a
  region that may read them all, including those that it filters by. Every type in the report has a tally,
  every tally gets all of its type's filters and the fields to group by, and each sum is in exactly one.
- Proved: a tally's output is the count and its sums for each combination of the fields that the
  report shows, groups by or joins on. The tally for a `min` or `max` is broken down by that field too,
  and is one that the caller would be permitted. The order of the groups is left out of the proof.
- Proved: a check's scans keep to the same rule, and it's made in a region that may read its sums and
  all of its allowance's `by`.
- Only tested: that the plan that's shown describes this one, and lists every crossing.

**A single store's rows (5)**
- Proved: the report that's planned has the saved one's types, filters, joins and columns.
- Proved: values of one kind compare by what they mean, in a filter, between two rows, and in a step of
  `min` or `max`. That the values compared are of one kind is only tested.
- Proved: two dates get the same period exactly when they share its week, month, quarter or year, and a
  later date never gets an earlier one. How periods and their names are written and read is only tested,
  the periods on every day of 400 years.
- Proved: for each type, the tallies count and sum exactly the records that pass its filters, once each,
  wherever the fields are kept. Each join pairs exactly the groups whose values match.
- Only tested: handing each step's output to the next, the last step, which takes each group's `min` and
  `max` and multiplies joined groups out into totals and sorted rows. Whole results are compared with a
  plain single store's for thousands of made-up reports, and for some through the routes.

**All of a write or none (6)**
- Proved: once a folder has staged its part, it shows none of it until the catalog commits the write,
  and all of it from then on, with nothing of an earlier write that was abandoned. Settling changes
  nothing that it shows.
- Proved: a write's values are split among the regions with none left out, in batches that follow on from
  each other. It's only committed after every value has been reported staged, for all of their regions in
  one change, and never after a later write has begun.
- Checked at run time: a folder is in step with the catalog, at the start and whenever it's read or
  staged to.
- Only tested: that these pieces work together, through crashes, power failures, bad disks and
  concurrent callers, and that an acknowledged write is never lost.

**What a clerk can't erase or regroup (7)**
- Proved: the step that commits a deletion only succeeds for an administrator, or for a region that may
  read every field of the type as it is then. So a clerk who may not regroup a record can't delete it
  and add it again, either.
- Proved: given the saved records and values, a write is refused for regrouping exactly when it would
  move an existing record to another group, under an allowance that tells the clerk's region of a hidden
  field. The step that commits it checks again, by the allowances as they are then.
- Only tested: that the routes take those steps, with the values that a write would replace, that a
  refusal saves nothing, and which field it names.

**Whole groups, none of them small (8)**
- Proved: no tally is run and no rows are returned unless each hidden sum has an allowance that permits
  it, and that has a `min_group` of 1 or no small group among those that pass the filters. That's by
  the same saved values as the tallies read. The answer is only `group_too_small` if some hidden sum has
  no such allowance.
- Proved: records that agree in all of that allowance's `by` pass the filters together, and go into the
  same group of a tally. Those are exactly the records that the check takes as one group.
- Only tested: that joins and the last step keep those groups whole, and which field the refusal names.

**A hidden date's day (9)**
- Proved: if a region may not read a date, and its allowances name only one period of it, then moving a
  record within that period changes none of the values that a permitted report's tallies and checks take
  from it. This relies on the date being given its period (see above). The records and definitions that
  the region is shown don't depend on the date at all (2).
- Only tested: that the rows and refusals are then the same too, for made-up reports, and for every
  route in a scene that's played with two different days.

**Ids (10)**
- Proved: the claims under (3) to (5) cover ids, as something that every region may read. So a refusal
  for a restriction never names one, and a report of ids and readable fields always has a plan.
- Proved: a permitted report that shows, filters by or joins on `batch.@id` uses no hidden field of
  `batch`. One that takes that id's `min` or `max` doesn't filter, join or group `batch` by a hidden field.
- That holds for each alias separately. By joining a type to itself on the readable fields of an
  allowance's `by`, a report can put ids beside their groups' allowed totals. If those fields tell the
  records apart, that shows which of them pass a filter on a hidden field in `by`.
- Only tested: how `@id` is read and written, which uses of it get 400, and that the reply with a
  definition shows everyone what it's compared with.

**Which records are added (11)**
- Proved: the step that commits a write adds exactly the ids that have an entry with no fields, or with a
  value that isn't null. It only succeeds if every entry's record is then there. It adds none for a region
  that may read no field of the type as it is then.
- Only tested: that the route takes that step, that the writes which these rules permit are accepted, and
  which refusal the others get.

**Pages (12) and a full server (13)**
- Only tested: pages with damaged cursors and deletions in between, and built servers that are filled with
  values of several sizes, before and after a kill. The memory that's kept free comes from measurements.

Who may call each route, and the limits on sizes, are only tested.

## Accepted limits

### A full server

Everything is held in memory, whose limit is `STET_MEMORY`, or else the machine's. The server is *full*
once its data takes two thirds of that limit less 40 MB, which is 131 MB of 256 MB. (The figure that it
logs at the start is higher, and isn't the one that counts.)

- A write that adds a record, gives any value but null, or saves a report then gets 507 `memory`.
- An administrator has another 32nd of the limit, for new keys and new or larger types.
- Deleting still works, and so do narrowing a type and any write that gives only nulls to records that
  exist, before and after a restart. The rest of the memory is kept for those.
- That's room for two of the largest writes at a time. More of them, or a large report beside one, can get
  a 5xx, so send such a write again. Each `idempotency-key` also takes about 200 bytes of it for a day,
  so very many keys can use that room up.
- Repeating a write of values under its `idempotency-key` gets 507 rather than 409.
- A report over a large type can get 503.
- Large writes are slower near the limit, since they're saved in smaller batches. Memory that's freed in
  scattered pieces may only count as free after a restart.
- With a limit of under 96 MB, the data may take a quarter of it, and the largest writes may not fit.

**Data that an earlier version filled needs more memory once.** Start the server with half as much again,
delete or empty at least a third of the data, and then go back to the old limit.

### Other limits

- One process serves all regions, so values share its memory. How long a report takes, and whether it
  runs out of time or memory, isn't hidden.
- Ids, the number of records, and the names of types, fields and reports are known in every region. A
  secret serial number belongs in a field.
- A caller's region is their key's, wherever they connect from.
- There are no quotas, since a key can be revoked. One analyst can hold up everyone's reports, and one
  clerk can fill the memory.
- A deleted value stays in its own region's folder for a while, which can be a day.
- Restoring an old catalog brings back its keys, readers and list of records, if no value was written since.
- A region that was dropped can only be added back with its old folder.
- A different write under an `idempotency-key` that's already been used gets 409, and isn't saved.
- A report with few rows can still be too large. It gets 422 if it joins over a million records by id,
  or if an early join makes over a million pairs, so the order of its joins can matter.
- A report can run out of memory (507). Listing a million records with ten columns does, and so does
  the `min` or `max` of 9 million different numbers or 300,000 of the longest texts.
- If no one region could work out a total, opening up the field that the refusal names may not help.

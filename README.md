# Fields That Stay Home

An HTTP service where each field has permitted regions. Each region has a folder of its own, and a
value is only saved in the folder of its field's region. A saved report is planned for whoever runs
it, and gives either its rows along with that plan, or the name of the field that prevents it.

## Running it

    stet build
    export ADMIN=$(openssl rand -hex 16)
    REGIONS=de,fr,us ADMIN_TOKENS=ada:$ADMIN tmp/main &

It listens on `HOST`:`PORT` (127.0.0.1:8080). Under `DATA` (data), `regions/de` and the like hold the
values, and `catalog` holds keys, definitions and record ids. Back up each folder in its own region,
with the server stopped: it won't start on folders that are from different times.

## An example

An administrator issues keys, and defines a type. Costs are kept in Germany, but the US may have
their totals by plant.

    call() { curl -s -X $2 127.0.0.1:8080$3 -H "Authorization: Bearer $1" ${4:+--json "$4"}; echo; }
    token() { sed 's/.*"token":"\([^"]*\)".*/\1/'; }

    KAI=$(call $ADMIN POST /keys '{"holder": "Kai", "region": "de", "role": "clerk"}' | token)
    SAM=$(call $ADMIN POST /keys '{"holder": "Sam", "region": "us", "role": "analyst"}' | token)
    call $ADMIN PUT /types/batch '{
      "fields": {
        "plant": {"kind": "text",   "kept_in": "us", "read_in": ["de", "fr", "us"]},
        "alloy": {"kind": "text",   "kept_in": "de", "read_in": ["de"]},
        "cost":  {"kind": "number", "kept_in": "de", "read_in": ["de"]}},
      "totals": [{"read_in": ["us"], "sum": ["cost"], "by": ["plant"]}]}'

    call $KAI POST /types/batch/records '{"records": [
      {"id": "b1", "fields": {"plant": "Ulm", "alloy": "X-17", "cost": 10.25}},
      {"id": "b2", "fields": {"plant": "Ulm", "alloy": "Y-2", "cost": 4}}]}'

    call $SAM PUT /reports/costs '{"from": "batch",
      "columns": [{"field": "batch.plant"}, {"total": "sum", "field": "batch.cost"}]}'
    call $SAM GET /reports/costs/results

Sam gets `"rows":[["Ulm",14.25]]`. The `plan` beside them shows that the plants went to Germany, were
tallied with the costs there, and came back as totals. (Totals can give single costs away: see
[What an allowance lets out](#what-an-allowance-lets-out).) This one is refused, with 403 and
`"field":"batch.alloy"`:

    call $SAM PUT /reports/x17 '{"from": "batch",
      "where": [{"field": "batch.alloy", "op": "=", "value": "X-17"}],
      "columns": [{"field": "batch.plant"}]}'
    call $SAM GET /reports/x17/results

## Routes

| Route | Who | |
|-|-|-|
| `POST /keys`, `GET /keys`, `DELETE /keys/:id` | administrator | A key is for one region, and for a `clerk` or an `analyst` |
| `PUT /types/:name`, `DELETE /types/:name` | administrator | A field is a `text`, `number`, `date` or `boolean` |
| `GET /types`, `GET /types/:name` | anyone signed in | |
| `POST /types/:name/records` | clerk | Adds or changes records, all or none. Fields that it leaves out stay as they were, and null empties one |
| `DELETE /types/:name/records/:id` | clerk | |
| `GET /types/:name/records/:id`, `GET /types/:name/records?limit=&from=` | clerk, analyst | Fields that the caller may not read are listed as `withheld`. Pass a page's `next` as `from` |
| `PUT /reports/:name`, `DELETE /reports/:name`, `GET /reports`, `GET /reports/:name` | analyst | |
| `GET /reports/:name/results`, `GET /reports/:name/plan` | analyst | The rows and the plan, or the plan alone |
| `GET /healthz` | anyone | |

An error is `{"error": code, "message": …}`, with a `field` if it's about one.

## Reports

- `from` is a type. Each of `join` is an inner join, as in
  `{"type": "plant", "as": "p", "on": {"name": "batch.plant"}}`, where `as` is optional.
- Each of `where` compares a field with a value, by `=`, `!=`, `<`, `<=`, `>` or `>=`. A missing value
  matches no join and passes no filter but `= null`.
- Each of `columns` is a field, the `count` of rows, or a field's `sum`, `min` or `max`. If there are
  totals, the plain columns group them. Rows are sorted by the plain columns, with nulls first.
  Totals skip missing values, and the sum of none is 0.

A region may have a result if it may read every field that the report shows, filters by, joins on or
totals. An entry in a type's `totals` makes an exception for the regions in its `read_in`. They may
have the count and the sums in `sum`, as long as the report only filters, joins and groups that type
by fields in `by`. Showing a field, joining on it or taking its `min` or `max` is never excepted.

In a plan, a `scan` reads and filters fields where they're kept. A `tally` counts and sums a type's
records in a region that may read all it needs. Then `join`, and `total` or `list`, run in the caller's
region. `transfers` lists what crosses each border.

## What an allowance lets out

**An allowance can give its regions every single value of the fields in its `sum` and `by`.** They
get the count and the sums for each combination of the `by` fields, as often as they ask, and there is
no smallest group. So:

- **A region can make the groups itself.** Its clerks may write any field that it may read. In the
  example above, a US clerk can set each batch's `plant` to the batch's id in one write, and the
  allowed report then gives the US every German cost.
- A group that happens to have one record shows that record's value, with no write at all.
- Totals from before and after a write show what it changed. Any clerk may delete any record, so a
  region with a clerk can learn a record's value that way, even if `by` is empty.
- A restricted field in `by` is never shown, but filters with `<` and `=` find its values. Matching
  counts can also give away what another region's report compares it with.

So only name a field in an allowance if you could accept those regions learning its values. Taking a
region out of a field's `read_in` doesn't withdraw an allowance. A field that none of a region's
allowances names stays hidden from it, whatever it writes.

## How sure it is

**Proved**, for any definitions:
- A value that's made ready for saving is addressed to the region that keeps its field. Choosing the
  right field for it, and delivering it, are only tested.
- The lookup that shows a record's value, or a filter's, gives one exactly when the reader's region
  may read the field.
- A plan is only made if the rule above permits the report. No allowance lets a restricted field be
  shown, grouped by or joined on. A region that no allowance names gets no plan that filters by or
  sums a field that it may not read.
- In a plan, each scan reads only fields that are kept in its own region, and feeds a tally in a
  region that may read them all, including those that it filters by.
- A report always has a plan for a region that may read all of its fields, and the field that the rule
  blames is one that the report uses and the reader may not read.

The last three start from the list of fields that a report uses. Making that list is only tested.

**Checked at run time:** a folder is only sent its own region's values, and is in step with the catalog.

**Only tested:**
- Results equal those of a plain single store, on thousands of made-up deployments and reports.
- Changing what a region isn't entitled to know doesn't change its results.
- The plan that's shown lists every crossing, and no restricted value turns up in another folder, the
  log or another region's replies.
- Crashes, power failures, bad disks and concurrent callers leave each write whole or absent.
- Who may call each route.

One process serves all regions, so values share its memory. How long a report takes, and whether it
runs out of time or memory, isn't hidden.

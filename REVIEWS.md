# Reviews

## 2027-01-07, of bbd8949

Two bugs, both on a server whose memory is full. I found no wrong row, lost write or misplaced value.

Tried on the built server:
- 50,000 made-up reports, each run from three regions, and as many writes and deletions, against a model
  written from README.md. All rows, kinds of refusal and crossings agreed. About 1,800 runs used an allowance.
- Odd numbers, dates, periods, texts, ids, JSON and pages; strangers, wrong roles and repeats.
- Eight writers and two readers at once, through 60 kills and stops.
- Folders cut short, removed, linked, replaced while in use and opened twice. Each time, the server had
  the last write or wouldn't start.
- The largest writes, reports over a million records, and full servers of 256 MB to 2 GB.

### Bugs

For both, the right answer is in NOTES.md: when memory is full, "deleting and emptying still work".

**1. After a restart, a full server can refuse every deletion.**
- Input: with `STET_MEMORY=256M`, define a type `t` with the number `cost` kept in de, and the texts `plant`
  in us and `line` in fr. A German clerk adds records with `"fields":{}`, whose ids are 0, 1, 2 and so on,
  padded with zeros to 100 characters. Send 10,000 a write until one is refused, and then likewise 1,000,
  1,000, 100 and 1, with half a second between sizes (about 7,880,000 records). Kill the server, start it
  with the same settings, and delete any record.
- Right: 204, as just before the restart.
- Got: 507 `memory`, for clerks and administrators, and also for emptying one field. Waiting or restarting
  again didn't help, but raising `STET_MEMORY` to 300M did.
- It takes a very full server. It happened in all five runs with these ids in a type called `t`, and in
  none with the type called `batch`, or with values in the records.

**2. A full server refuses writes that only empty fields.** With `STET_MEMORY=256M`, define `note` with
the text `text` and the number `cost`, both kept in de. Add notes with 4,000 bytes of text and a cost, 400 a
write until one is refused, and then likewise 400, 40, 40 and 1, with 2 s between sizes (about 43,000).
Each of these should get 200, as a plain write of `{"cost":null}` to one note does:

| Write | Got |
|-|-|
| `{"text":null}` for 1,000, 5,000 or 10,000 notes | 507, and the texts stay. With 2G, so do 5,000 and 10,000, and with 1G, 10,000 are refused while a new record is still accepted |
| `{"cost":null}` for one note, with an `idempotency-key` | 507 |
| Null for every field of one record of another type, which also has fields in regions where nothing was saved yet | 507 |

On other full servers, emptying every field of 10,000 records got 500 `unsure`.

### For the owner to decide

Not on README.md's list of what an allowance lets out:
- **Which record has which value of a restricted field in `by`.** With `alloy` hidden, `tons` readable and
  `"sum":["tons"], "by":["alloy","made:month"], "min_group":1000`, the US lists b1, b2 and b3 with 1, 2 and
  4 tons. The sum under `alloy = "X"` is 5, so those are b1 and b3. With `"by":["serial","alloy"]` and a
  readable serial, it can join the type to itself on the serial, and count by the second one's `@id` under
  that filter: `[["b1",1],["b3",1]]`. Both keep to the rules under "Reports", but rule 10 sounds as if they
  were prevented.
- **Zeros count towards `min_group`.** A group with the costs 0, 0 and 77 gives 77.

Named already, and seen to be real:
- Overlapping allowances, weeks with months, another region's clerk and totals around a deletion each gave
  the US one batch's cost. A grand total (`"by":[]`) beside a total by plant is enough of an overlap.
- A second, different write under one `idempotency-key` gets `already_done`, and isn't saved.
- At 1,000,001 batches, joining a single inspection to its batch by id gets 422. Listing a million records
  with ten short columns passes the 2 GiB and gets 507, though six columns take 5 s.

Not named anywhere:
- A deleted value stays in its own region's files for a while, even after a clean stop.
- On a full server, a count and sum over its large type gets 503.
- A page's `from` that isn't a `next`, such as a record's id, gives the first page with no error.

## 2027-01-07, a second review, of 1b1d8a9

I found no new bug. The code is the same as for the review above, so its two bugs are still open.

Tried on the built server, where that review didn't look:
- Disk writes that fail and recover (by a limit on file size), while clerks write and hang up, a report's
  filter moves between regions, and a field's readers change. Over 47,000 writes and 24 kills, none was
  lost or half saved, and no secret reached another region's reply or folder.
- 600 of the largest writes at once: every 200 was saved whole, and no 503 was. Up to 100 reports at once
  over a million records, and reports that run out of memory, beside writers.
- Two minutes of overwriting in 256 MB, and 300 flipped bits in the saved files. After each flip, the server
  either had all of its data or wouldn't start.
- Data saved by three earlier builds; 3 to 200 regions; regions dropped, reordered and added back; and a
  type defined again after an abandoned write.
- A key revoked while a body is arriving, a deletion repeated after the record came back, pages across
  deletions, the first and last periods across restarts, and secrets in broken JSON.
- The field named by 41,000 made-up refusals, by widening fields' readers until the report had a plan.
- README.md's example, as it's written.

### For the owner to decide

Not named anywhere:
- **A clerk who may read none of a type's fields can still add records to it.** With `plant` read in de and
  us, and `cost` in de, a French clerk saves b9 with `"fields":{}`. Germany's count goes up, and France can't
  delete b9. If the US has an allowance for cost by plant, its clerk then gets 403 for giving b9 a plant.
- **Emptying a field of a deleted record brings it back,** with no values, so reports count it again.

Within the written rules, and seen to be real:
- **An old catalog undoes a restriction, and the server starts.** Back it up, take the US out of a field's
  readers, add a record with no values, and restore it. The US reads the field again, and the record is gone.
- **A dropped region can't come back under its name** once its emptied folder is destroyed. The server won't
  start with it in `REGIONS`.
- **The order of joins can decide whether a report runs.** With 1,001 batches and 1,001 shipments at Ulm and
  one of each at Kiel, list both ids, joined by plant, with a joined `plant` type filtered to Kiel. That
  gets 422 if `plant` is joined last, and its one row if it's joined first.
- **A `min` or `max` takes memory for every distinct value.** The `max` of 9 million costs gets 507, where
  their sum takes 3 s (8 million work). So does the `max` of 300,000 texts of 4,000 bytes.
- **Lifting the restriction that a refusal names may be of no use.** With `made` read only in de, `cost` in fr
  and `tons` in us, the US asks for both allowed sums by month, and the refusal names `cost`. Opening `cost`
  to everyone only gets a refusal that names `made`, and opening `made` alone is enough. Of the 41,000
  refusals, 16 named a field whose opening never helped, each where no one region could work out a total.

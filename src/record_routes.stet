// Clerks save and delete records, and anyone with a key reads them. The rules are in saving.stet,
// deleting.stet and views.stet.
import json { Json }
import server/http { Request, Response }
import server/verbs { Verbs }
import ./access { Clerk, ClerkOrAdmin, Employee }
import ./deleting
import ./names { Name, RecordId }
import ./problems
import ./saving { SentRecord }
import ./snapshot
import ./views { RecordPage, RecordView }
import ./writes

pub fn add_routes(edit router: http.Router<Text>) {
  // Without `sensitive`, the catalog would keep a hash of the body with an idempotency key.
  router.with(http.Options { sensitive: true, cpu: 10s }, group => {
    group.write("POST /types/:name/records", save)
  })

  router.write("DELETE /types/:name/records/:id", delete)
  router.read("GET /types/:name/records", list)
  router.read("GET /types/:name/records/:id", show)
}

// These keep a write well within what one change to a store may hold.
const max_records = 10_000
const max_values = 50_000

data SentRecords is Json { records: List<SentRecord> }
data Saved is Json { saved: Int }

fn save(clerk: Clerk, request: Request, name: Name, sent: SentRecords) -> Response {
  claim before saving.prepare(_, type_name, _, from) { type_name == name and from == clerk.region }
  claim before saving.finish(_, _, type_name, _, from) {
    type_name == name and from == clerk.region
  }

  records = sent.records
  if records.size > max_records or records.sum(record => record.fields.size) > max_values {
    fail problems.too_large(
      413,
      "A write has at most {max_records} records and {max_values} values.",
    )
  }

  writes.save(
    request,
    clerk.caller,
    saved => saving.prepare(saved, name, records, clerk.region),
    (catalog, saved) => {
      saving.finish(edit catalog, saved, name, records, clerk.region)
      http.json_of(200, Saved { saved: records.size })
    },
  )
}

fn delete(by: ClerkOrAdmin, request: Request, name: Name, id: RecordId) -> Response {
  claim before deleting.finish(_, type_name, _, authority) {
    type_name == name and authority == by.authority
  }

  writes.delete(
    request,
    by.caller,
    catalog => deleting.prepare(catalog, name, id, by.authority),
    catalog => deleting.finish(edit catalog, name, id, by.authority),
  )
}

fn show(employee: Employee, name: Name, id: RecordId) -> RecordView {
  claim before views.record(_, _, _, reader) { reader == employee.region }

  views.record(snapshot.now(), name, id, employee.region)
}

type PageSize = Int where 1 <= it <= 1_000
data Wanted is http.Query { from: Text = "", limit: PageSize = 100 }

fn list(employee: Employee, request: Request, name: Name, wanted: Wanted) -> RecordPage {
  claim before views.page(_, _, _, _, reader) { reader == employee.region }

  (saved, reader) = (snapshot.now(), employee.region)
  request.compute(() => views.page(saved, name, wanted.from, wanted.limit, reader))
}

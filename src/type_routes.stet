// Administrators define record types, and anyone with a key may look them up.
import error
import json { Json }
import server/http { Request, Response, SignedIn }
import server/verbs { Verbs }
import ./access { Admin }
import ./catalog { Catalog, database }
import ./deployment
import ./names { Name }
import ./problems
import ./room
import ./schema { RecordType }
import ./writes

pub fn add_routes(edit router: http.Router<Text>) {
  // allow(mass-assignment): an administrator chooses all of a type's definition.
  router.write("PUT /types/:name", define)
  router.write("DELETE /types/:name", delete)
  router.read("GET /types", list)
  router.read("GET /types/:name", show)
}

fn define(admin: Admin, request: Request, name: Name, record_type: RecordType) -> Response {
  record_type.validate()
  for region in record_type.regions() { deployment.check_region("read_in", region) }
  room_left = room.for_administrators()
  database.write(request, admin, (catalog, _) => {
    if catalog.types.get(name) is some(earlier)
        and record_type.stranded_field(earlier) is some(field) {
      fail problems.conflict(
        "fields.{field}",
        "A field can't be dropped, moved or given another kind.",
      )
    }

    // A restriction can be tightened however full the server is.
    grows = record_type.part_count() > (catalog.types.get(name)?.part_count() else 0)
    if grows { room_left.check() }

    catalog.types.put(name, record_type)
    http.json_of(200, record_type)
  })
}

// This takes its turn among the writes. Otherwise one that had staged its values could be committed
// after the type was gone, or had been defined again with its fields in other regions.
fn delete(admin: Admin, request: Request, name: Name) -> Response {
  writes.delete(
    request,
    admin,
    catalog => {
      _ = error.found(catalog.types.get(name))
      check_unused(catalog, name)
      []
    },
    catalog => catalog.types.remove(name),
  )
}

fn check_unused(catalog: Catalog, name: Name) {
  if catalog.records.count_under(name) > 0 { fail problems.in_use("The type still has records.") }

  // Filters on ids can make reports large, so they aren't all copied at once.
  for row in catalog.reports.all() {
    if row.read(report => report.uses_type(name)) {
      fail problems.in_use("A report still uses the type.")
    }
  }
}

data TypeList is Json { types: List<Text> }

fn list(_: SignedIn<Text>, request: Request) -> TypeList {
  database.read(request, catalog => TypeList { types: catalog.types.all().keys() })
}

fn show(_: SignedIn<Text>, name: Name) -> RecordType {
  error.found(database.state().types.get(name))
}

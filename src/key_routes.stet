// Administrators issue and revoke the keys that put a caller in a region.
import codec
import error
import json { Json }
import server/auth
import server/http { Request, Response }
import server/verbs { Verbs }
import ./access { Admin }
import ./catalog { database, Key, Role }
import ./deployment
import ./room

pub fn add_routes(edit router: http.Router<Text>) {
  // allow(mass-assignment): an administrator chooses all of a key's fields.
  router.write("POST /keys", issue)
  router.read("GET /keys", list)
  router.write("DELETE /keys/:id", revoke)
}

data KeyView is Json { id: Text, holder: Text, region: Text, role: Role }
data KeyList is Json { keys: List<KeyView> }

fn view(id: Str, key: Key) -> KeyView {
  KeyView { id, holder: key.holder, region: key.region, role: key.role }
}

fn issue(admin: Admin, request: Request, key: Key) -> Response {
  deployment.check_region("region", key.region)
  token = auth.new_token()
  id = codec.hex(token.hash)
  room_left = room.for_administrators()
  database.write(request, admin, (catalog, _) => {
    room_left.check()
    catalog.keys.insert(id, key)
    http.json_of(201, view(id, key)).with_token("token", token)
  })
}

fn list(_: Admin, request: Request) -> KeyList {
  database.read(request, catalog => {
    KeyList { keys: catalog.keys.all().to_list().map(((id, key)) => view(id, key)) }
  })
}

fn revoke(admin: Admin, request: Request, id: Str) -> Response {
  database.write(request, admin, (catalog, _) => {
    _ = error.found(catalog.keys.get(id))
    catalog.keys.remove(id)
    http.empty(204)
  })
}

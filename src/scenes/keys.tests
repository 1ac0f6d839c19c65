import server/scenarios { anonymous, kill, start }
import ./helpers/company { admin, hire, with_server }

with scenarios

test "only an administrator manages keys" {
  with_server(() => {
    key = `{"holder":"Eve","region":"de","role":"analyst"}`
    analyst = hire("us", "analyst")
    id = admin().get("/keys").text_at("keys.0.id")
    for (client, status) in [(anonymous(), 401), (analyst, 403)] {
      expect client.post("/keys", key).status() == status
      expect client.get("/keys").status() == status
      expect client.delete("/keys/{id}").status() == status
    }
  })
}

test "a key is for a region that exists" {
  with_server(() => {
    refusal = admin().post("/keys", `{"holder":"Eve","region":"uk","role":"clerk"}`)
    expect refusal.status() == 400
    expect refusal.body == `{"error":"invalid","message":"There is no region uk.","field":"region"}`
  })
}

test "a key outlasts a crash, and works until it's revoked" {
  with_server(() => {
    clerk = hire("de", "clerk")
    kill()
    start([])
    keys = admin().get("/keys")
    expect keys.text_at("keys.0.region") == "de" and keys.text_at("keys.0.role") == "clerk"
    expect clerk.get("/keys").status() == 403

    expect admin().delete("/keys/{keys.text_at("keys.0.id")}").status() == 204
    expect clerk.get("/keys").status() == 401
    expect admin().delete("/keys/{keys.text_at("keys.0.id")}").status() == 404
  })
}

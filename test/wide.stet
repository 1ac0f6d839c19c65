// Lists records of the largest size that the limits allow, through the built server.
import json { Json }
import ./built { admin_token, check, client, each_field, entry, hire, put, save, start, stop }

data Record { id: Text, fields: Map<Text, Text> }
data Page is Json { records: List<Record>, next: Text? }

const field_names = List.filled_by(200, n => "f{n}")

fn id(n: Int) -> Text { n.zero_pad(3) }

// Record n has this in every field.
fn text(n: Int) -> Text { "\"{n % 10}\"\n".repeat(1_000) }

fn expected(n: Int) -> Record {
  Record { id: id(n), fields: Map.of(field_names, name => (copy name, text(n))) }
}

fn main() {
  server = start()
  admin = client(admin_token)
  clerk = hire(admin, "de", "clerk")
  field = `{"kind": "text", "kept_in": "de", "read_in": ["de"]}`
  put(admin, "/types/wide", "\{\"fields\": \{{each_field(field_names, field)}}}")
  for n in 0..200 {
    record = entry(id(n), each_field(field_names, json.quote(text(n))))
    check("adding a record", save(clerk, "wide", [record]), 200)
  }

  var listed = 0, from = ""
  loop {
    page = clerk.get_json<Page>("/types/wide/records?limit=1000&from={from}")
    for found in page.records {
      if found != expected(listed) { panic("a page has the wrong record") }
      listed += 1
    }

    from = page.next else break
  }

  if listed != 200 { panic("the pages left records out") }
  stop(server)
}

// Lists records of the largest size that the limits allow, through the built server.
import exec
import json { Json }
import ./built { admin_token, client, hire, put, start }

data Record { id: Text, fields: Map<Text, Text> }
data Records is Json { records: List<Record> }
data Page is Json { records: List<Record>, next: Text? }

fn record(n: Int) -> Record {
  text = "\"{n % 10}\"\n".repeat(1_000)
  Record {
    id: n.zero_pad(3),
    fields: Map.of_pairs(List.filled_by(200, field => ("f{field}", copy text))),
  }
}

fn main() {
  server = start()
  admin = client(admin_token)
  clerk = hire(admin, "de", "clerk")
  field = `{"kind": "text", "kept_in": "de", "read_in": ["de"]}`
  fields = List.filled_by(200, n => "\"f{n}\": {field}").join(",")
  put(admin, "/types/wide", "\{\"fields\": \{{fields}}}")
  for n in 0..200 {
    body = json.encode(Records { records: [record(n)] })
    _ = clerk.post_json<json.Tree>("/types/wide/records", body)
  }

  var listed = 0, from = ""
  loop {
    page = clerk.get_json<Page>("/types/wide/records?limit=1000&from={from}")
    for found in page.records {
      if found != record(listed) { panic("a page has the wrong record") }
      listed += 1
    }

    from = page.next else break
  }

  if listed != 200 { panic("the pages left records out") }
  if exec.stop(server, :term, 10s) is not :exited(0) { panic("the server didn't stop cleanly") }
}

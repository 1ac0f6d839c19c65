// Fills a built server with values of each size, and then sends the largest writes that only empty
// fields, before and after a restart. Their records are spread over all of the data, since that's
// what takes the store most memory.
import system { Setting }
import web
import ./built {
  admin_token, check, client, define, each_field, entry, fill, fill_as_administrator, hire, kill,
  save, start, status_of, stop,
}

// With these, ids of 100 characters and 50,000 nulls take a write to just under 2 MB.
const field_names: List<Text> = ["field-a", "field-b", "field-c", "field-d", "field-e"]
const longest_name = "n".repeat(64)

fn id(n: Int) -> Text { n.zero_pad(100) }

// Deletes one of the `count` records, and empties others that are evenly spaced from `first`.
fn make_room(clerk: web.Client, count: Int, first: Int) {
  deleted = id(count - 1 - first)
  check("deleting", status_of(clerk, "DELETE", "/types/{longest_name}/records/{deleted}"), 204)

  // If there are few records, it names some twice, so that the server stays nearly full.
  step = max(count / 10_000, 12)
  nulls = each_field(field_names, "null")
  entries = List.filled_by(10_000, n => entry(id(first + n % (count / step) * step), nulls))
  check("emptying among {count} records", save(clerk, longest_name, entries), 200)
}

fn try_with_texts_of(bytes: Size, memory: Setting, folder: Setting) {
  var server = start(memory, folder)
  admin = client(admin_token)
  clerk = hire(admin, "de", "clerk")
  define(admin, longest_name, field_names.map(name => (copy name, "text", "de")))

  texts = each_field(field_names, "\"{"x".repeat(bytes)}\"")
  most = min(2_000_000 / (entry(id(0), texts).size + 2), 10_000)
  count = fill(clerk, longest_name, [most, most / 10, 1], n => entry(id(n), texts))
  fill_as_administrator(admin)

  for first in 0..2 { make_room(clerk, count, first) }
  kill(server)
  server = start(memory, folder)
  for first in 2..4 { make_room(clerk, count, first) }

  stop(server)
}

fn main() {
  try_with_texts_of(0, "96M", "empty")
  try_with_texts_of(200, "128M", "short")
  try_with_texts_of(900, "256M", "long")  // The store packs rows of up to 1 KB together.
  try_with_texts_of(4_000, "256M", "longest")
}

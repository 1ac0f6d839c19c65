import server/scenarios { checkpoint, read_file_bytes, run_command, send_sigterm, start, main_host }
import ./company { admin, define_batch, with_server }

with scenarios

test "each region has a folder, and the server stops cleanly" {
  with_server(() => {
    for region in ["de", "fr", "us"] {
      expect read_file_bytes("data/regions/{region}/state.0") is not none
    }

    since = checkpoint()
    send_sigterm()
    expect since.exit_codes() == [0]
  })
}

test "a region can be added, but not dropped while it's in use" {
  with_server(() => {
    define_batch()
    send_sigterm()
    start(["REGIONS=de,fr,us,jp"])
    expect admin().post("/keys", `{"holder":"Jun","region":"jp","role":"clerk"}`).status() == 201

    send_sigterm()
    since = checkpoint()
    start([each("REGIONS=de,fr,us", "REGIONS=de,us,jp")])
    expect since.exit_codes() == [2] and since.was_logged("leaves out")
  })
}

// A GET saves nothing, even if it waits its turn with writes to learn the time.
import server/scenarios { stored_rows, wait }
import ./scene { admin, define_usual, tally_in, with_ann, with_bank }

with scenarios

test "a session, a list with a lock and an elevation are read without saving anything" {
  with_bank(bank => {
    define_usual(:key, locks: (1, 10m))
    _ = bank.sign_up("ann")
    key = bank.enroll("ann", "key", "fob")
    session = bank.open_for("ann", "laptop", 3s).text_at("id")
    expect tally_in(bank.report_failure(session, key, "fob")).locked_until is not none
    question = bank.ask(session, "payee")
    expect question.text_at("decision") == "step_up"

    reads = [
      (bank.app, "/sessions/{session}"),
      (bank.app, "/users/ann/enrollments"),
      (bank.verifier, "/elevations/{question.text_at("elevation")}"),
    ]

    saved = stored_rows()
    first = reads.map(((client, path)) => client.get(path))
    expect first.all(reply => reply.status() == 200)
    wait(1s)
    for i, (client, path) in reads {
      again = client.get(path)
      expect again.status() == 200 and again.body == first[i].body
      expect client.call("HEAD", path, "").status() == 405
    }

    expect stored_rows() == saved

    wait(2s)
    last = reads.map(((client, path)) => client.get(path))
    expect last.map(reply => reply.status()) == [404, 200, 404]
    expect last[0].text_at("error") == "no_session" and last[2].text_at("error") == "no_elevation"
  })
}

// This finds the routes by itself, so it covers any GET that's added later. Each read is made early
// on, in the last minute of the elevations and the lock, after them, and as the session ends.
test "no GET saves anything, whoever sends it and whenever" {
  with_ann((bank, ann) => {
    session = bank.open_for("ann", "kiosk", 20m).text_at("id")
    bank.pass(session, ann.password, "kiosk")
    _ = bank.lock(session, ann.totp, "phone")
    ids = [
      "ann",
      session,
      bank.ask(session, "payee").text_at("elevation"),
      bank.ask(session, "read-profile").text_at("elevation"),
    ]

    for pause in [30s, 9m, 1m, 9m] {
      wait(pause)
      saved = stored_rows()
      for (method, pattern) in scenarios.served_routes() {
        if method != "GET" { continue }
        paths = scenarios.fill_in_path(pattern, ids)
        statuses = [admin(), bank.app, bank.verifier].flat_map(client => {
          paths.map(path => client.get(path).status())
        })

        if pause == 30s { expect statuses.has(200) }
        expect stored_rows() == saved
      }
    }
  })
}

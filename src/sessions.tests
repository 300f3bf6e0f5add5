import server/scenarios { day, move_clock, wait }
import ./scene { Bank, with_bank }

with scenarios

test "a session lasts until the app ends it" {
  with_bank(bank => {
    session = bank.open("ann", "laptop")
    expect bank.app.get("/sessions/{session}").text_at("user") == "ann"
    expect bank.verifier.delete("/sessions/{session}").status() == 403
    expect bank.app.delete("/sessions/{session}").status() == 204
    expect bank.app.get("/sessions/{session}").text_at("error") == "no_session"
  })
}

test "a session expires, and setting the clock back doesn't revive it" {
  with_bank(bank => {
    usual = bank.open("ann", "laptop")
    brief = bank.open_for("ann", "kiosk", 60s)
    wait(61s)
    expect bank.app.get("/sessions/{brief.text_at("id")}").status() == 404
    expect bank.app.get("/sessions/{usual}").status() == 200

    wait(day)
    move_clock(-2h)
    expect bank.app.get("/sessions/{usual}").status() == 404
  })
}

test "a session doesn't open for a user who could never be enrolled" {
  with_bank(bank => {
    for user in [".", "..", "a\nb", "a\u{7f}", "..;a", "corp\\..", "\u{fffd}"] {
      refusal = bank.try_to_open(user)
      expect refusal.status() == 400 and refusal.text_at("field") == "user"
    }

    for user in ["...", "a b", "ann@x.org", "corp\\ann", "a;b", "a\u{fffd}"] {
      expect bank.try_to_open(user).status() == 201
    }
  })
}

// Ids are built from pieces that a path may treat specially, and from any character at all.
type Piece = dot | dots | backslash | semicolon | escape | ascii(Ascii) | other(Char)
type Ascii = u8 where it < 128

table text_of(piece: Piece) -> Text {
  :dot         => "."
  :dots        => ".."
  :backslash   => "\\"
  :semicolon   => ";"
  :escape      => "%2e"
  :ascii(byte) => "{Char(byte)}"
  :other(char) => "{char}"
}

fn Bank.treats_alike(self, user: Str) -> Bool {
  can_be_enrolled = @app.get("/users/{user.percent_encode()}/enrollments").status() == 200
  @try_to_open(user).status() == if can_be_enrolled { 201 } else { 400 }
}

test "a session opens just for the users who can be enrolled" (ids: [[Piece; 4]; 10]) {
  with_bank(bank => {
    for pieces in ids {
      for size in 1..=4 {
        expect bank.treats_alike(pieces[..size].map(piece => text_of(piece)).join(""))
      }
    }
  })
}

const totp = Method { kind: :possession, strength: 40, nuisance: 30, shelf_life_seconds: 3600 }

test "a check keeps its strength for half of its shelf life, and then fades to nothing" {
  for (age, worth) in [(0s, 40), (30m, 40), (30m + 1ms, 39), (45m, 20), (59m, 1), (1h, 0)] {
    expect totp.worth_at(age.ms()) == worth
  }
}

test "a check from the future is worth nothing" { expect totp.worth_at(-1) == 0 }

import ./dimensions { standard }

const limits = Limits { least: 25, most: 70, apart: 10, margin: 10 }

fn opening(head: Hundredths, crank: Hundredths) -> Verdict {
  judge(
    Leads {
      head: Reading { gap: head, is_opening: true },
      crank: Reading { gap: crank, is_opening: true },
    },
    limits,
  )
}

test "a lead that's exactly on a limit passes, and one just past it doesn't" {
  expect opening(25, 35).passes and opening(70, 60).passes
  expect not opening(24, 34).passes and not opening(61, 71).passes and not opening(40, 51).passes
}

test "one good end isn't enough" {
  expect not opening(25, 24).passes and not opening(71, 70).passes
}

test "each fault is named without the other" {
  expect opening(94, -6) == Verdict { balance: :wider_at(:head), timing: :on_time, passes: false }
  expect opening(-6, 94) == Verdict { balance: :wider_at(:crank), timing: :on_time, passes: false }
  expect opening(-20, -20) == Verdict { balance: :equal, timing: :late, passes: false }
  expect opening(90, 90) == Verdict { balance: :equal, timing: :early, passes: false }
  expect opening(10, -50) == Verdict { balance: :wider_at(:head), timing: :late, passes: false }
}

test "an eccentric that's set to run backward has perfect gaps, and still fails" {
  found = leads(standard, Setting { rod: 0, eccentric: 234 })
  expect found.head.gap == 44 and found.crank.gap == 44
  expect judge(found, limits) == Verdict { balance: :equal, timing: :reversed, passes: false }
}

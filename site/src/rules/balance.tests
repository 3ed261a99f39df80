test "each line has its own ratio or slope" {
  measured = Takeoff {
    new_roof: 1000,
    new_paving: 500,
    already_hard: 70,
    filled: 40,
    cut_off: 10,
    dug: 200,
    isolated: 90,
    banks_lost: 20,
    banks_dug: 60,
  }

  balance = Balance.of(measured, Rules { fill_ratio: 120 }, Levels { rise: 0.4 })
  expect balance == Balance {
    roofs: 150,
    green_roofs: 0,
    paving: 50,
    permeable_paving: 0,
    filled: 48,
    cut_off: 12,
    banks_lost: 6,
    dug: 200,
    banks_dug: 36,
    rise: 0.4,
  }

  expect (balance.required(), balance.provided()) == (266, 236)
  expect (balance.shortfall(), balance.surplus()) == (30, 0)
  expect balance.storage(balance.shortfall()) == 12
}

test "green roofs and permeable paving have their own ratios, and are each rounded up" {
  measured = Takeoff { new_roof: 0.1, green_roof: 50, new_paving: 0.1, permeable_paving: 333.3 }
  balance = Balance.of(measured, Rules {}, Levels {})
  expect [balance.roofs, balance.green_roofs, balance.paving, balance.permeable_paving]
    == [0.1, 3.8, 0.1, 16.7]
  expect balance.shortfall() == 20.7
}

test "an exact match isn't short, but the smallest extra roof is" {
  expect Balance.of(Takeoff { new_roof: 100, dug: 15 }, Rules {}, Levels {}).shortfall() == 0
  expect Balance.of(Takeoff { new_roof: 100.1, dug: 15 }, Rules {}, Levels {}).shortfall() == 0.1
}

test "water stores nothing above the top of its banks" {
  balance = Balance.of(Takeoff { banks_dug: 100 }, Rules {}, Levels { bank_height: 0.2, rise: 0.5 })
  expect (balance.rise, balance.banks_dug) == (0.2, 30)
}

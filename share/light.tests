const allowance = Allowance { total: 100, set_aside: 40 }

test "research has only the open portion, and custodians have both" {
  ledger = Ledger { allowance, research: 600, custodians: 300 }
  expect ledger.left_for(:research) == 3_000 and ledger.left_for(:custodian) == 5_100
  expect ledger.set_aside_left() == 2_100
  expect ledger.fits(:research, 3_000) and not ledger.fits(:research, 3_001)
}

test "what custodians take beyond their portion comes out of the open one" {
  ledger = Ledger { allowance, research: 600, custodians: 3_000 }
  expect ledger.left_for(each(:research, :custodian)) == 2_400 and ledger.set_aside_left() == 0
}

test "spells use the open portion, and leave the custodians' alone" {
  ledger = Ledger { allowance, research: 600, spells: 2_000 }
  expect ledger.left_for(:research) == 1_000 and ledger.left_for(:custodian) == 3_400
  expect ledger.set_aside_left() == 2_400
}

expect Ledger { allowance: none, research: 9_000_000 }.fits(:research, 9_000_000)
expect Exposure { minutes: 90, lux: 50 }.light() == 75 * 60

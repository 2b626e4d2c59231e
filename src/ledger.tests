import ./money { Printed }

// Puts an amount on each line.
fn entries_of(rows: [(Printed, Role)]) -> List<Entry> {
  var entries = List<Entry>()
  for id, (value, role) in rows {
    entries.push(Entry { amount: Amount { id, line: id + 1, value, currency: :dollars }, role })
  }

  entries
}

test "a discount comes off however its sign was printed, and a saving doesn't" {
  entries = entries_of([
    (4.99, :part(0, :price)),
    (each(1.00, -1.00), :part(0, :discount)),
    (-0.50, :part(0, :saving)),
    (3.99, :subtotal),
    (0.32, :charge),
    (4.31, :total),
    (5.00, :payment),
    (0.69, :change),
  ])
  ledger = Ledger(entries, 1)
  expect cost(ledger.purchases[0]) == 3.99
  expect ledger.findings() == []
}

test "one cent is a difference" {
  entries =
    entries_of([(4.99, :part(0, :price)), (4.98, :subtotal), (5.00, :total), (5.02, :payment)])
  ledger = Ledger(entries, 1)
  expect ledger.findings()
    == [:subtotal_differs(-0.01), :total_differs(0.01), :payment_differs(0.02)]
}

test "an uncertain discount counts toward the total, but not toward a purchase" {
  doubt = Doubt { reasons: [:owner_unknown], candidates: [0], is_counted: true }
  entries =
    entries_of([(4.99, :part(0, :price)), (-1.00, :uncertain_discount(doubt)), (3.99, :total)])
  ledger = Ledger(entries, 1)
  expect cost(ledger.purchases[0]) == 4.99
  expect ledger.findings() is [:uncertain(_, _)]
}

test "a subtotal may come before the discounts" {
  entries = entries_of([
    (4.99, :part(0, :price)),
    (-1.00, :part(0, :discount)),
    (4.99, :subtotal_before_discounts),
  ])
  ledger = Ledger(entries, 1)
  expect ledger.findings() == [:no_total]
}

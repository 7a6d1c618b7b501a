import ./samples { audit_day, letters, sample_messages, sample_receipts, sent }

fn sample_customers() -> List<Customer> {
  by_customer(audit_day(sample_messages(), sample_receipts()).findings)
}

test "each customer has their own totals, in order of name" {
  customers = sample_customers()
  expect customers.map(customer => customer.name) == ["duka", "shule"]
  expect customers[0].totals
    is Totals { messages: 2, whole: 0, partial: 0, failed: 1, unresolved: 1, .. }
  expect customers[0].totals.charges == Charges { billed: 2.40, overcharge: 0.80 }
  expect customers[1].totals
    is Totals { messages: 2, whole: 1, partial: 1, failed: 0, unresolved: 0, .. }
  expect customers[1].totals.charges == Charges { billed: 4.00, wording_cost: 2.40 }
}

test "a character is listed with the cost of the messages that it made longer" {
  customers = sample_customers()
  expect customers[0].costly_characters.is_empty()
  expect customers[1].costly_characters == [
    CostlyCharacter { character: '’', messages: 2, wording_cost: 2.40 },
    CostlyCharacter { character: '😀', messages: 1, wording_cost: 1.60 },
  ]
}

test "the costliest character comes first, and those that tie are in order of code" {
  messages = [
    sent("m1", letters(100) + "ũĩ", 1h, ["1", "2"]),
    sent("m2", letters(100) + "ũĩ", 2h, ["1", "2"]),
    sent("m3", letters(300) + "’", 3h, ["1", "2", "3", "4", "5"]),
  ]
  expect by_customer(audit_day(messages, []).findings)[0].costly_characters == [
    CostlyCharacter { character: '’', messages: 1, wording_cost: 2.40 },
    CostlyCharacter { character: 'ĩ', messages: 2, wording_cost: 1.60 },
    CostlyCharacter { character: 'ũ', messages: 2, wording_cost: 1.60 },
  ]
}

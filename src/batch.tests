import ./samples { claim_of }

fn Batch.added_ids(self) -> Text { @added().map(content => content.id).join("") }

test "a present ID can't be added, and an absent one can't be retracted" {
  var batch = Batch()
  expect not batch.add(claim_of("a true x"), is_committed: true)
  expect not batch.retract("b", is_committed: false)
  expect batch.is_empty()

  expect batch.add(claim_of("b true x"), is_committed: false)
  expect not batch.add(claim_of("b true y"), is_committed: false)
  expect batch.retract("a", is_committed: true)
  expect not batch.retract("a", is_committed: true)
}

test "retracting an addition cancels it, and the others keep their order" {
  var batch = Batch()
  for id in ["a", "b", "c"] {
    expect batch.add(claim_of("{id} true x"), is_committed: false)
  }

  expect batch.retract("a", is_committed: false)
  expect batch.added_ids() == "bc" and batch.retracted.is_empty()
  expect batch.add(claim_of("a true y"), is_committed: false)
  expect batch.added_ids() == "bca"
}

test "canceling an ID's second addition leaves its first document retracted" {
  var batch = Batch()
  expect batch.retract("a", is_committed: true)
  expect batch.add(claim_of("a true y"), is_committed: true)
  expect batch.retract("a", is_committed: true)
  expect batch.added_ids() == "" and batch.retracted.keys() == ["a"]
}

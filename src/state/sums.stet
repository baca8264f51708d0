// Lemmas about any sum over the stored holds, whatever amount it adds up. Nothing here runs.
part of state

spec fn sum_over(rows: SpecMap<Int, Hold>, amount: fn(Hold) -> Int) -> Int {
  rows.entry_list().sum(entry => amount(entry.value))
}

proof fn sums_to_zero(state: State, amount: pure fn(Hold) -> Int) {
  require every hold: Hold { amount(hold) == 0 }
  claim state.holds.sum(amount) == 0
}

proof fn sum_splits(
  state: State,
  whole: pure fn(Hold) -> Int,
  first: pure fn(Hold) -> Int,
  second: pure fn(Hold) -> Int,
) {
  require every hold: Hold { whole(hold) == first(hold) + second(hold) }
  claim state.holds.sum(whole) == state.holds.sum(first) + state.holds.sum(second)

  prove state.holds.sum(whole) == sum_over(state.holds.contents(), whole)
  prove state.holds.sum(first) == sum_over(state.holds.contents(), first)
  prove state.holds.sum(second) == sum_over(state.holds.contents(), second)
}

// Leaving out rows whose amount is 0 doesn't change a sum.
proof fn sums_agree(all: SpecMap<Int, Hold>, found: SpecMap<Int, Hold>, amount: fn(Hold) -> Int) {
  require every id: Int {
    if all.get(id) is some(hold) and amount(hold) != 0 { found.has(id) }
  }

  require every id: Int {
    if found.has(id) { identical(all.get(id), found.get(id)) }
  }

  decreases all.size()
  claim sum_over(all, amount) == sum_over(found, amount)

  if all.size() > 0 {
    id = all.entry_list()[0].key
    sums_agree(all.without(id), found.without(id), amount)
  }
}

// A sum over the table is the same over `found`, if that has each row whose amount isn't 0.
proof fn sums_to_found(state: State, found: SpecMap<Int, Hold>, amount: pure fn(Hold) -> Int) {
  require every id: Int {
    if found.has(id) { identical(state.holds.row(id), found.get(id)) }
  }

  require every id: Int {
    if state.holds.row(id) is some(hold) and amount(hold) != 0 { found.has(id) }
  }

  claim state.holds.sum(amount) == sum_over(found, amount)

  sums_agree(state.holds.contents(), found, amount)
  prove state.holds.sum(amount) == sum_over(state.holds.contents(), amount)
}

// The same, for a list of those rows.
proof fn sums_to_listed(
  state: State,
  found: Map<Int, Hold>,
  values: [Hold],
  amount: pure fn(Hold) -> Int,
) {
  require every id, hold in found { state.holds.row(id) == some(hold) }
  require every id: Int {
    if state.holds.row(id) is some(hold) and amount(hold) != 0 { found.has(id) }
  }

  require identical(values, found.entry_list().map(entry => entry.value))
  claim state.holds.sum(amount) == values.sum(amount)

  sums_to_found(state, SpecMap.of(found), amount)
}

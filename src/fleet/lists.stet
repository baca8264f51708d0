// The two lists that come a page at a time: the fleet's budgets, and a driver's holds of a day.
import ../clock { Day }
import ../holds { Hold }
import ../state { State }
import ../values { HoldId, Name }
import ./budgeting { Standing, standing }
import ./drivers { settings_of }
import ./terms { is_listed }

const page_size = 100

pub data Standings { budgets: List<Standing>, next: Text? }

// Returns where the first drivers whose names are above `after` stand (R18).
pub fn list_standings(state: State, day: Day, after: Str) -> Standings {
  // It shows only drivers above `after`, each as their own route does, in rising order.
  claim succeeds and every shown in result.budgets {
    shown.driver > after and standing(state, shown.driver, day) returns own and own == shown
  }

  claim succeeds and every j in 0..result.budgets.size {
    every i in 0..j { result.budgets[i].driver < result.budgets[j].driver }
  }

  // It leaves out none, except those that come after `next`.
  claim succeeds and every name: Text {
    if state.drivers.row(name) is not none and name > after {
      result.budgets.any(shown => shown.driver == name)
        or (result.next is some(next) and name > next)
    }
  }

  // There's a `next` only if the page is full and more follow.
  claim succeeds and result.budgets.size <= 100
  claim if succeeds and result.next is some(next) {
    result.budgets.size == 100
      and next == result.budgets[99].driver
      and any name: Text { state.drivers.row(name) is not none and name > next }
  }

  var names = state.drivers.all().after(after).limit(page_size + 1).keys()
  next = if names.size > page_size { some(names[page_size - 1]) } else { none }
  names.truncate(page_size)
  Standings { budgets: names.map(name => standing(state, name, day)), next }
}

pub data Page { holds: List<Hold>, next: HoldId? }

// Returns the first of a driver's holds of a day whose ids are above `after` (R12).
pub fn list_holds(state: State, driver: Name, day: Day, after: HoldId) -> Page {
  claim if state.drivers.row(driver) is none { fails :not_found } else { succeeds }

  // It shows only stored holds of this driver and day, in rising order.
  claim if succeeds and state.is_valid() {
    every hold in result.holds {
      is_listed(state, hold.id, driver, day, after) and state.holds.row(hold.id) == some(hold)
    }
  }

  claim if succeeds and state.is_valid() {
    every j in 0..result.holds.size {
      every i in 0..j { result.holds[i].id < result.holds[j].id }
    }
  }

  // It leaves out none, except those that come after `next`.
  claim if succeeds and state.is_valid() {
    every id: Int {
      if is_listed(state, id, driver, day, after) {
        result.holds.any(hold => hold.id == id) or (result.next is some(next) and id > next)
      }
    }
  }

  // There's a `next` only if the page is full and more match.
  claim if succeeds { result.holds.size <= 100 }
  claim if succeeds and state.is_valid() and result.next is some(next) {
    result.holds.size == 100
      and next == result.holds[99].id
      and any id: Int { is_listed(state, id, driver, day, next) }
  }

  _ = settings_of(state, driver)
  rows = first_rows(state, driver, day, after)
  next = if rows.size > page_size { some(rows[page_size - 1].1.id) } else { none }
  var found = List<Hold>()
  for (_, hold) in take rows { found.push(hold) }
  found.truncate(page_size)
  Page { holds: found, next }
}

// Returns a page's rows, and one more if there is one.
fn first_rows(state: State, driver: Str, day: Day, after: HoldId) -> List<(Int, Hold)> {
  claim result.size <= 101
  claim every (id, hold) in result {
    is_listed(state, id, driver, day, after) and state.holds.row(id) == some(hold)
  }

  claim every j in 0..result.size {
    every i in 0..j { result[i].0 < result[j].0 }
  }

  claim every id: Int {
    if is_listed(state, id, driver, day, after) {
      result.map(row => row.0).has(id) or (result.size == 101 and id > result[100].0)
    }
  }

  if state.is_purged(day) { return [] }
  matching = state.holds.all_with_key(it => it.driver_day, (driver, day)).after(after)
  prove every id: Int {
    if matching.plan.rows.has(id) { is_listed(state, id, driver, day, after) }
  }

  matching.limit(page_size + 1).to_list()
}

// What's refused when the disk is full or the store is short of memory. The service's own limit on
// memory is tried in fleet/capacity.tests, and by the scripts in test/.
import runtime
import server/scenarios { set_disk_fault }
import ./clients { client, outcome, put_budget, put_driver, with_server }

with scenarios

test "a full disk is refused in the usual form of body, and changes nothing" {
  with_server(() => {
    set_disk_fault(:full)
    expect outcome(put_driver("ann", 7, 1)) == "507 full"
    set_disk_fault(:ok)
    expect outcome(client("admin").get("/drivers/ann")) == "404 not_found"
  })
}

test "a full disk still refuses a budget" {
  with_server(() => {
    expect outcome(put_driver("ann", 7, 1)) == "200"
    set_disk_fault(:full)
    expect outcome(put_budget("ann", 100, none)) == "507 full"
  })
}

// That's the store's own limit, which data from a larger memory limit can reach.
test "when the store is short of memory, an existing driver can be given a first budget" {
  with_server(() => {
    expect outcome(put_driver("ann", 7, 1)) == "200"
    runtime.simulate_memory_shortage(true)
    expect outcome(put_driver("bo", 1, 1)) == "507 memory"
    expect outcome(put_budget("ann", 100, none)) == "200"
  })
}

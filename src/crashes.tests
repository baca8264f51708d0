// P5: What was answered survives, and what was cut off is wholly there or wholly absent. `simulate`
// runs a test many times, with a kill, a power loss or a bad disk at each write in turn.
import tasks
import server/scenarios {
  Reply, becomes_true, kill, power_loss, send_sigterm, set_disk_fault, start, stored_rows,
}
import ./clients {
  advance_to_day, ask, cancel, client, extend, outcome, purge, put_budget, put_driver, set_clock,
  settle, with_server,
}

with scenarios

fn look(path: Str) -> Reply { client("admin").get(path) }

fn cut_the_power() {
  power_loss()
  start([])
}

test "every kind of change outlasts a stop, a kill and a power loss" {
  with_server(() => {
    _ = put_driver("ann", 100, 9)
    _ = ask("pump-a", "purged", "ann", 10)
    advance_to_day(91)
    for ref in ["open", "settled", "cancelled"] { _ = ask("pump-a", ref, "ann", 10) }
    _ = settle("pump-a", 3, 7)
    _ = cancel("pump-a", 4)
    _ = set_clock(91 * 86_400 + 500)
    expect extend("pump-a", 2).status() == 200
    _ = put_driver("ann", 90, 8)
    _ = put_budget("ann", 70, 80)
    _ = purge(1)

    paths = [
      "/clock", "/drivers/ann", "/drivers/ann/usage", "/drivers/ann/holds", "/drivers/ann/budget",
      "/holds/1",
    ]
    before = paths.map(path => look(path).body)
    match each(0..3) {
      0 => send_sigterm()
      1 => kill()
      else => power_loss()
    }

    start([])
    expect paths.map(path => look(path).body) == before
    expect outcome(ask("pump-a", "open", "ann", 10)) == "200"
    expect ask("pump-a", "new", "ann", 10).int_at("id") == 5
  })
}

test "whatever fails, a request that's retried makes one hold, and skips no id" {
  with_server(() => {
    _ = put_driver("ann", 100, 9)
    first = simulate(() => ask("pump-a", "r", "ann", 60))
    retry = ask("pump-a", "r", "ann", 60)
    if first.end is :status(201) { expect retry.status() == 200 }
    expect retry.int_at("id") == 1

    cut_the_power()
    next = ask("pump-b", "r", "ann", 60)
    expect next.int_at("id") == 2 and next.int_at("granted_ml") == 40
  })
}

test "whatever fails, a repeat that races with its request gets no hold that's then lost" {
  with_server(() => {
    _ = put_driver("ann", 100, 9)
    replies = simulate(() => tasks.map_index(2, _ => ask("pump-a", "r", "ann", 60)))
    cut_the_power()
    for reply in replies {
      if reply.end is :status(200 | 201) { expect look("/holds/1").body == reply.body }
    }
  })
}

test "whatever fails, a settlement that's retried counts once" {
  with_server(() => {
    _ = put_driver("ann", 100, 9)
    _ = ask("pump-a", "r", "ann", 60)
    (settled, moved) = simulate(() => (settle("pump-a", 1, 55), set_clock(900)))
    if settled.end is :status(200) { expect look("/holds/1").body == settled.body }
    if moved.end is :status(200) { expect look("/clock").int_at("now") == 900 }

    expect settle("pump-a", 1, 55).status() == 200
    cut_the_power()
    usage = look("/drivers/ann/usage")
    expect (usage.int_at("settled_ml"), usage.int_at("held_ml"), usage.int_at("fills"))
      == (55, 0, 1)
  })
}

test "whatever fails, an extension is wholly there or not at all, and lasts once it's answered" {
  with_server(() => {
    _ = (put_driver("ann", 100, 9), ask("pump-a", "r", "ann", 60), set_clock(500))
    replies = simulate(() => tasks.map_index(2, _ => extend("pump-a", 1)))

    cut_the_power()
    expect set_clock(900).status() == 200
    seen = (look("/holds/1").int_at("expires_at"), look("/drivers/ann/usage").int_at("held_ml"))
    was_answered = replies.any(reply => reply.end is :status(200))
    expect seen == (1_400, 60) or (seen == (900, 0) and not was_answered)
  })
}

test "whatever fails, a budget is wholly set or not at all, and counts a settlement once" {
  with_server(() => {
    _ = (put_driver("ann", 100, 9), put_budget("ann", 80, 90))
    _ = ask("pump-a", "r", "ann", 60)
    (set, _) = simulate(() => (put_budget("ann", 70, 65), settle("pump-a", 1, 55)))
    expect settle("pump-a", 1, 55).status() == 200

    cut_the_power()
    budget = look("/drivers/ann/budget")
    left = (budget.int_at("week.available_ml"), budget.int_at("month.available_ml"))
    expect left == (15, 10) or (left == (25, 35) and set.end is not :status(200))
  })
}

test "whatever fails, a purge removes all of its holds or none, and they're swept in the end" {
  with_server(() => {
    _ = put_driver("ann", 100, 9)
    for ref in ["a", "b", "c"] { _ = ask("pump-a", ref, "ann", 10) }
    advance_to_day(91)
    first = simulate(() => purge(1))

    left = [1, 2, 3].count(id => look("/holds/{id}").status() == 200)
    expect left == 0 or (left == 3 and first.end is not :status(200))
    expect purge(1).int_at("removed") == left
    expect becomes_true(2m, () => stored_rows("holds").is_empty())

    // With no hold left to show it, the next id is still remembered.
    cut_the_power()
    expect ask("pump-a", "a", "ann", 10).int_at("id") == 4
  })
}

test "a settlement's retry gets its hold while the disk is full" {
  with_server(() => {
    _ = put_driver("ann", 100, 9)
    _ = ask("pump-a", "r", "ann", 60)
    first = settle("pump-a", 1, 55)
    set_disk_fault(:full)
    expect settle("pump-a", 1, 55).body == first.body
    expect outcome(ask("pump-a", "new", "ann", 1)) == "507 full"
  })
}

test "no repeat that the spec says changes nothing needs the disk" {
  with_server(() => {
    _ = put_driver("ann", 100, 9)
    for ref in ["settled", "cancelled", "extended"] { _ = ask("pump-a", ref, "ann", 10) }
    _ = set_clock(5)
    _ = (settle("pump-a", 1, 7), cancel("pump-a", 2), extend("pump-a", 3))

    set_disk_fault(:full)
    repeat = match each(0..5) {
      0 => set_clock(5)
      1 => ask("pump-a", "settled", "ann", 10)
      2 => cancel(each("admin", "pump-a"), 2)
      3 => extend("pump-a", 3)
      else => settle("pump-a", 1, 7)
    }

    expect outcome(repeat) == "200"
    expect outcome(set_clock(6)) == "507 full"
  })
}

import ./backlog { max_waiting_commits }
import ./store { max_flushes_per_commit, max_ids_per_flush }

// If this fails, lower the constant that was raised. `max_lead` can't follow it.
test "a session's ids stay well within the lead that's reserved" {
  // Doubling leaves room for the commits that the store hasn't handed over yet, and for merges of
  // the files that it had before.
  expect 2 * max_waiting_commits * max_flushes_per_commit * max_ids_per_flush <= max_lead
}

test "only the store's own unnamed files are leftovers" {
  settings = manifest.Settings { buffer_size: 1, allowance: 0, period: 1 }
  current = Manifest { settings, runs: [2], log: 3, next_id: 4, skipped: Set.of([7]) }
  for name in ["000001.log", "000003.run", "000004.run", "000004.log", "010002.run"] {
    expect is_leftover(name, current)
  }

  for name in ["000002.run", "000003.log", "manifest", "4.run", "2027.txt", "000007.run"] {
    expect not is_leftover(name, current)
  }

  expect users_ids(["000004.run", "000007.run", "010003.log"], current) == Set.of([7, 10_003])
}

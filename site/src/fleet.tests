import ./helpers { machine, service, with_cores }

// Returns how many copies each machine gets.
fn placement(chosen: Settings) -> List<Int> {
  var fleet = Fleet.empty(chosen)
  _ = fleet.place(chosen, :outgoing, chosen.copies)
  fleet.hosts.map(it => it.copies())
}

const lopsided = service(6, [machine(:a, 16), machine(:b, 1)])

test "a copy may fill a machine exactly, but not by one MiB more" {
  expect placement(service(9, [machine(:a, 4, other_memory: 1024)])) == [3]
  expect placement(service(9, [machine(:a, 4, other_memory: 1025)])) == [2]
}

test "a copy may take the last of the CPU, but not a thousandth more" {
  (other_cpu, placed) = each((500, 3), (501, 2))
  machines = [with_cores(machine(:a, 16), 2, other_cpu: other_cpu)]
  expect placement(Settings { ..service(9, machines), old_cpu: 500 }) == [placed]
}

test "a copy that asks for no CPU fits where none is free" {
  machines = [with_cores(machine(:a, 4), 1, other_cpu: 1000)]
  expect placement(Settings { ..service(9, machines), new_cpu: 500 }) == [4]
}

test "free CPU doesn't decide between the machines that have enough" {
  machines = [with_cores(machine(:a, 8), 64), with_cores(machine(:a, 16), 2)]
  expect placement(Settings { ..service(3, machines), old_cpu: 1000 }) == [1, 2]
}

test "with no spread, each copy goes where the most memory is free" {
  chosen = service(4, [machine(:a, 8), machine(:b, 6)])
  expect placement(Settings { ..chosen, spread: :anywhere }) == [3, 1]
  expect placement(chosen) == [2, 2]
}

test "a preferred spread gives way when a zone is full" { expect placement(lopsided) == [5, 1] }

test "a required spread holds every zone back to the one that's full" {
  expect placement(Settings { ..lopsided, spread: :strict }) == [2, 1]
  expect placement(Settings { ..lopsided, spread: :strict, max_lead: 3 }) == [4, 1]
}

test "a zone with no machines holds nothing back" {
  expect placement(Settings { ..service(5, [machine(:c, 8)]), spread: :strict }) == [5]
}

test "one copy per machine leaves the rest unplaced" {
  expect placement(Settings { ..lopsided, is_one_per_machine: true }) == [1, 1]
}

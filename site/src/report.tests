import ./helpers { Sample, by_zone, full_size, full_size_with_cpu, markdown_for }
import ./model
import ./settings { Machine, max_machines }

fn expect_rows_as_modeled(chosen: Settings) {
  (text, rows) = (markdown_for(chosen), model.play(chosen).rows)
  written = text.lines().filter(it => it.starts_with("| ") and not it.starts_with("| Wave"))
  expect written.map(it => "{it}") == rows.map(row => "| {row.map(it => "{it}").join(" | ")} |")

  // The figures at the top agree with the rows.
  if rows.last() is some(last) {
    (lowest, peak) =
      (rows.map(row => row[4]).sorted()[0], rows.map(row => row[5]).sorted()[rows.size - 1])
    expect text.contains("- Lowest capacity: {lowest} of {chosen.copies} (")
    expect text.contains("- Most at once: {peak} cop")
    expect text.contains("- Updated: {last[6]} of {chosen.copies}\n")
  }
}

test "a small update's sheet has the plain model's figures" (sample: Sample) {
  expect_rows_as_modeled(sample.settings())
}

test "a large update's sheet has the plain model's figures" (seed: u32) {
  expect_rows_as_modeled(full_size(seed))
  expect_rows_as_modeled(full_size_with_cpu(seed))
}

type AnyMachines = List<Machine> where 1 <= it.size <= max_machines

// The machines are generated apart and then sorted, since few long lists are in order by chance.
test "the sheet has the plain model's figures for any settings at all" (
  chosen: Settings,
  listed: AnyMachines,
) {
  expect_rows_as_modeled(Settings { ..chosen, machines: by_zone(listed) })
}

test "when neither copy asks for CPU, the cores change nothing on the sheet" (seed: u32) {
  var chosen = Settings { ..full_size_with_cpu(seed), old_cpu: 0, new_cpu: 0 }
  chosen.machines[0].other_cpu = chosen.machines[0].cores * 1000
  expect markdown_for(chosen) == markdown_for(full_size(seed))
}

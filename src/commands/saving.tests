// That a change is saved whole, whatever fails and whatever runs beside it.
import sim
import server/scenarios { check_all_or_nothing, check_concurrent, run_command }
import ../main { with_machine }
import ./helpers { new_title, output_of, with_sample }
import ./writers { Writer, node_files, readers_of }

test "whatever fails, a change is saved whole or not at all" with scenarios {
  set_time_limit(120s)
  writer = each(Writer.all)
  with_sample(() => {
    check_all_or_nothing(writer.on("db"), reads: readers_of("db"), ignored_files: node_files)
  })
}

test "a change that follows a failed sync survives a power loss" with scenarios {
  faults = "error(Disk.sync_yielding, 1, failed(other)), late_power_loss(after_failed_sync, 1)"
  with_sample(() => check_all_or_nothing("db put new", reads: readers_of("db"), replay: faults))
}

test "whatever fails, a catalog is created whole or not at all" with scenarios {
  with_machine(() => check_all_or_nothing("db create", reads: ["db get m01"]))
}

test "two writers at once act as if one ran after the other" (first: Writer, second: Writer)
    with scenarios {
  with_sample(() => check_concurrent(first.on("db"), second.on("db"), reads: readers_of("db")))
}

test "a reader sees the catalog from before a change or after it" (writer: Writer) with scenarios {
  reader = each("db get m01", "db search")
  with_sample(() => check_concurrent(reader, writer.on("db"), reads: readers_of("db")))
}

test "a reader doesn't take a catalog that's being made for a damaged one" with scenarios {
  with_machine(() => simulate(only: [:slow], () => {
    sim.set_max_delay(4s)
    reader = scenarios.start_command("db get n1")
    expect output_of("db create") == "" and output_of("db put new") == ""
    _ = reader.wait_for_exit(1m)
    expect not reader.stderr().contains("damaged")
  }))
}

test "a second create doesn't undo a catalog that has just been made and filled" with scenarios {
  with_machine(() => simulate(only: [:slow], () => {
    sim.set_max_delay(4s)
    rival = scenarios.start_command("db create")
    exit_code = run_command("db create").exit_code
    expect output_of("db put new") == ""
    expect rival.wait_for_exit(10m) == 1 - exit_code  // Just one of them made it.
    expect output_of("db get n1") == "{new_title}\n"
  }))
}

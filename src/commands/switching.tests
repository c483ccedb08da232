// What happens if another catalog takes a folder's name during a command.
import file_details
import io
import server/scenarios { CommandResult, run_command }
import ./helpers { create_catalog, sample, with_sample }
import ./writers { Writer, run_with_interference, state_after, state_of }

// Two ways to give the name "live" to the catalog in "next". The one that had it is then in "db".
type Switch = move_folder | move_link

fn Switch.prepare(self) {
  create_catalog("next", sample.replace("Ada Quill", "Zoe Inkwell"))
  match self {
    :move_folder => io.rename("db", "live")
    :move_link => file_details.make_symlink("db", "live")
  }
}

fn Switch.make(self) {
  match self {
    :move_folder => {
      io.rename("live", "db")
      io.rename("next", "live")
    }
    :move_link => {
      io.remove("live")
      file_details.make_symlink("next", "live")
    }
  }
}

test "whenever a catalog is switched in, a change is saved whole in just one of the two"
    with scenarios {
  set_time_limit(120s)
  (writer, switch) = (each(Writer.all), each(Switch.all))
  with_sample(() => {
    (old_before, old_after) = (state_of("db"), state_after(writer, "db"))
    switch.prepare()
    (new_before, new_after) = (state_of("next"), state_after(writer, "next"))

    outcome = run_with_interference(writer.on("live"), 100, () => switch.make())
    expect outcome == CommandResult {}
    states = (state_of("db"), state_of("live"))
    expect states == (old_after, new_before) or states == (old_before, new_after)
  })
}

test "whenever a catalog is switched in, a reader sees one of the two" with scenarios {
  switch = each(Switch.all)
  with_sample(() => {
    switch.prepare()
    answers = [run_command("live search"), run_command("next search")]
    expect answers.has(run_with_interference("live search", 20, () => switch.make()))
  })
}

test "whenever a catalog is switched in, create leaves it alone" with scenarios {
  switch = each(Switch.all)
  with_sample(() => {
    for name in io.list_names("db") { io.remove("db/{name}") }
    switch.prepare()
    before = state_of("next")
    outcome = run_with_interference("live create", 60, () => switch.make())
    expect state_of("live") == before
    expect outcome.exit_code == run_command("db verify").exit_code
  })
}

test "a change that's waiting its turn goes to the catalog that then has the name" with scenarios {
  switch = each(Switch.all)
  with_sample(() => {
    switch.prepare()
    (old_before, new_after) = (state_of("live"), state_after(:mark, "next"))
    old_lock = io.lock("live/")
    new_lock = io.lock("next/")
    writer = scenarios.start_command(Writer.mark.on("live"))
    scenarios.wait(1s)
    switch.make()
    _ = take old_lock
    scenarios.wait(1s)
    expect state_of("live") != new_after  // It's not yet its turn in that one.
    _ = take new_lock
    expect writer.wait_for_exit(1m) == 0
    expect state_of("db") == old_before and state_of("live") == new_after
  })
}

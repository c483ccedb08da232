// What commands do with a catalog whose files are damaged or lost.
import server/scenarios { CommandResult, read_file_bytes, run_command, write_file }
import ./helpers { catalog_commands, flip_bit_of_nodes, output_of, refusal, with_sample }

test "damage is reported, and never changes an answer" (at: u16) with scenarios {
  readers = ["db search", "db search --vary narrator", "db search --feature m09", "db get m01"]
  with_sample(() => {
    answers = readers.map(reader => output_of(reader))
    flip_bit_of_nodes(at)
    complaint = run_command("db verify")
    expect complaint.exit_code == 1 and complaint.stderr.contains("is damaged")
    for number, reader in readers {
      outcome = run_command(reader)
      expect outcome == complaint or outcome == CommandResult { stdout: answers[number] }
    }
  })
}

test "adding a damaged index again repairs it" with scenarios {
  with_sample(() => {
    answer = output_of("db search")
    flip_bit_of_nodes(-1)  // The index is written last.
    expect run_command("db search").exit_code == 1
    expect output_of("db add-index genre,author,series") == ""
    expect output_of("db search") == answer
    expect output_of("db verify") == "the catalog is sound\n"
  })
}

test "every command reports a lost manifest as damage, and leaves the nodes alone" with scenarios {
  with_sample(() => {
    answer = output_of("db search")
    manifest = read_file_bytes("db/manifest") else panic("the catalog has a manifest")
    scenarios.remove_file("db/manifest")
    for command in catalog_commands + ["create"] {
      expect run_command("db {command}")
        == refusal("the catalog is damaged: its nodes remain, but its manifest is missing")
    }

    write_file("db/manifest", manifest)
    expect output_of("db search") == answer
    expect output_of("db verify") == "the catalog is sound\n"
  })
}

test "every command reports a lost file of nodes" with scenarios {
  with_sample(() => {
    scenarios.remove_file("db/nodes.0")
    for command in catalog_commands {
      expect run_command("db {command}") == refusal(`"db/nodes.0": no such file or folder`)
    }

    expect run_command("db create") == refusal("there's already a catalog in that folder")
  })
}

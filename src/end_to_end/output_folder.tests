// A build replaces its folder whole or not at all, and never removes a user's file.
import server/scenarios {
  CommandResult, check_all_or_nothing, check_concurrent, count_files_containing, read_file,
  run_command, write_file,
}
import ../main { clash_report, single, with_experiment, with_samples }

test "a shorter scan leaves none of the last build's shots" with scenarios {
  with_samples(() => {
    write_file("single.seq", single)
    expect run_command("build drop.seq -o o").exit_code == 0
    expect run_command("build single.seq -o o").exit_code == 0
    expect read_file("o/shot-001/dio.table.csv") == "tick\n0\n5\n"
    expect read_file("o/shot-001/ttl.table.csv") is none
    expect read_file("o/shot-002/ttl.table.csv") is none
  })
}

test "a conflict in a later shot leaves the last build as it was" with scenarios {
  with_samples(() => {
    expect run_command("build drop.seq -o o").exit_code == 0
    before = read_file("o/shot-001/commands.csv")
    expect run_command("build clash.seq -o o")
      == CommandResult { exit_code: 1, stderr: clash_report }
    expect read_file("o/shot-001/commands.csv") == before
  })
}

test "a folder with someone's own file in it isn't replaced" with scenarios {
  with_samples(() => {
    if each(true, false) { expect run_command("build drop.seq -o o").exit_code == 0 }
    name = each("o/notes.txt", "o/shot-001/cloud.tif")
    write_file(name, "mine")
    outcome = run_command("build drop.seq -o o")
    expect outcome.exit_code == 2 and outcome.stderr.contains("no build wrote")
    expect read_file(name) == "mine"
  })
}

test "a folder that's refused gains no file, and the one in the way is named" with scenarios {
  with_experiment("device d clock 1 kHz rows 9\nstage wait for 5 ms\n", () => {
    write_file("tables/notes.txt", "mine\n")
    files = count_files_containing("\n")
    report = "error: not replacing the output folder, since no build wrote notes.txt in it\n"
    expect run_command("build e.seq --out tables") == CommandResult { exit_code: 2, stderr: report }
    expect read_file("tables/notes.txt") == "mine\n"
    expect count_files_containing("\n") == files
  })
}

test "whatever fails, the folder has the old build or the new one" with scenarios {
  with_samples(() => {
    write_file("single.seq", single)
    expect run_command("build drop.seq -o o").exit_code == 0
    check_all_or_nothing("build single.seq -o o")
  })
}

test "two builds at once don't mix their tables" with scenarios {
  with_samples(() => {
    write_file("single.seq", single)
    check_concurrent("build single.seq -o o", "build drop.seq -o o", busy: ["busy"])
  })
}

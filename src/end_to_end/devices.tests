// Every device gets its own table, its own commands and its own part of the chart.
import server/scenarios { read_file, run_command }
import ../main { chart_in, with_build, with_experiment }
import ../rack { Rack }

const two_devices = """
  device ttl clock 1 kHz rows 8
  device dac clock 2 kHz rows 9
  digital camera on ttl
  digital shutter on ttl delay 2 ms
  analog coil on dac range 0 A to 15 A bits 4
  stage image for 10 ms
    pulse shutter for 6 ms
    pulse camera for 1 ms at 3 ms
    set coil to 9 A at 1 ms
  """

test "each of two devices gets its own table and its own count of rows" with scenarios {
  summary = """
    shot      scan  lead-in  length  ttl rows  dac rows
    shot-001  -     2 ms     10 ms   4/8       3/9

    """
  with_build(two_devices, summary, () => {
    expect read_file("o/shot-001/ttl.table.csv")
      == "tick,camera,shutter\n0,0,1\n5,1,1\n6,0,0\n12,0,0\n"
    expect read_file("o/shot-001/dac.table.csv") == "tick,coil\n0,0\n6,9\n24,9\n"
  })
}

test "the chart shows each channel of two devices" with scenarios {
  with_experiment(two_devices, () => {
    expect run_command("build e.seq --out o").exit_code == 0
    expect chart_in("o/shot-001").join("\n") == """
      ttl: 1 ms tick, 4 of 8 rows
      camera: no delay
      sent off, on at 3 ms, off at 4 ms
      acts off, on at 3 ms, off at 4 ms
      shutter: sent 2 ms early
      sent off, on at -2 ms, off at 4 ms
      acts off, on at 0 ms, off at 6 ms
      dac: 500 us tick, 3 of 9 rows
      coil: no delay
      sent 0 A, 9 A at 1 ms
      acts 0 A, 9 A at 1 ms
      """
  })
}

fn commands_in(folder: Str) -> List<Text> {
  sheet = read_file("{folder}/commands.csv") else panic("every shot lists its commands")
  sheet.lines()[1..].map(line => {
    [device, channel, _, code, _, _, tick] = line.split(',').list() else panic("it has seven cells")
    "{device} {channel} {code} {tick}"
  })
}

fn check_build(generated: Rack) {
  outcome = run_command("build e.seq -o o")
  expect outcome.exit_code == 0 and run_command("check e.seq") == outcome

  summary = outcome.stdout.lines().map(line => line.words().list().join(" "))
  counts = generated.row_counts()
  expect summary.size == counts.size
  expect summary[0] == "shot scan lead-in length {counts[0]}"
  for index, wait in rack.waits {
    name: Text = "shot-00{index + 1}"
    expect summary[index + 1].ends_with(" ms {counts[index + 1]}")
    expect chart_in("o/{name}") == generated.chart_lines(wait)
    expect commands_in("o/{name}") == generated.commands(wait)
    for device in 0..generated.cards.size {
      expect read_file("o/{name}/{rack.device_name(device)}.table.csv")
        == "{generated.table_lines(device, wait).join("\n")}\n"
    }
  }
}

test "every device has its own output in every shot" (generated: Rack) with scenarios {
  with_experiment(generated.source(), () => check_build(generated))
}

// However few racks are generated, this one has devices and channels that all differ.
test "every device of a full rack has its own output" with scenarios {
  with_experiment(rack.full().source(), () => check_build(rack.full()))
}

// The CSV files of a build. Their numbers have no prefixes, so times are in seconds.
import csv
import ./fraction { Fraction }
import ./setpoint
import ./shot { Program, Shot }

// What a device loads: a tick, and then the code of each channel.
pub fn device_table(program: Program) -> Text {
  var sheet = new_sheet(["tick"] + program.device.channels.map(channel => channel.name))
  for row in program.table.rows {
    sheet.write_cell("{row.tick}")
    for code in row.codes { sheet.write_cell("{code}") }
    sheet.end_row()
  }

  sheet.take_text()
}

// Traces each command from the line that asked for it to the tick on which it's sent.
pub fn commands(shot: Shot) -> Text {
  var sheet = new_sheet(["device", "channel", "line", "code", "time_s", "delay_s", "tick"])
  for program in shot.programs {
    for column, channel in program.device.channels {
      for event in program.events[column] {
        sheet.write_row([
          program.device.name,
          channel.name,
          "{event.line}",
          if event.course is :ramp(_) {
            "ramp"
          } else {
            "{setpoint.nearest_code(event.target.level)}"
          },
          number(event.time),
          number(channel.delay_to(event.target.level)),
          "{event.tick}",
        ])
      }
    }
  }

  sheet.take_text()
}

// Says which shot has which value of the scan.
pub type ShotList { sheet: csv.Writer }

pub fn ShotList.new() -> ShotList {
  ShotList { sheet: new_sheet(["shot", "setting", "value", "unit", "lead_in_s", "length_s"]) }
}

pub fn ShotList.add(edit self, name: Str, shot: Shot) {
  scan: List<Text> = match shot.scan_point {
    some(point) => [point.name, in_full(point.value.amount), point.value.unit.symbol()]
    none => ["", "", ""]
  }

  @sheet.write_row(["{name}"] + scan + [number(shot.lead_in), number(shot.end)])
}

pub fn ShotList.take_text(edit self) -> Text { @sheet.take_text() }

fn new_sheet(heading: [Text]) -> csv.Writer {
  var sheet = csv.Writer.for_programs(',', :lf)
  sheet.write_row(heading)
  sheet
}

const places = 18

fn number(amount: Fraction) -> Text { amount.decimal(places) }

// Unlike a time, a setting may be of any size.
fn in_full(amount: Fraction) -> Text { amount.decimal(amount.places_before_repeating() + places) }

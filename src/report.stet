// Puts the night's results into words.
import unicode
import ./events { Event, Pins }
import ./files { Disk, File }
import ./night { Night }

// This lines up with the text after a time.
const margin = "          "

pub fn text(night: Night, servers: [Text]) -> Text {
  var report = ""
  for entry in night.log {
    report.add("{clock(entry.time)}  {describe(entry.event, servers)}\n")
  }

  report + "\n" + catalog(night.disk)
}

// Shows the time since the batch began.
fn clock(time: Duration) -> Text {
  seconds = time.seconds()
  "{(seconds / 3600).zero_pad(2)}:{(seconds / 60 % 60).zero_pad(2)}:{(seconds % 60).zero_pad(2)}"
}

fn describe(event: Event, servers: [Text]) -> Text {
  match event {
    :job_started(job, server, pins) =>
      "{job} starts on {servers[server]}" + details(pin_lines(pins))
    :step_finished(job, step) => "{job}.{step} finished"
    :job_finished(job) => "{job} is complete"
  }
}

fn details(lines: [Text]) -> Text { lines.map(line => "\n{margin}  {line}").join("") }

fn pin_lines(pins: Pins) -> List<Text> { pins.map((reference, file) => "{reference} is {file}") }

fn catalog(disk: Disk) -> Text {
  var rows: List<List<Text>> = [["FILE", "RECORDS", "CHECKSUM"]]
  for file in disk.files.keys().sorted_by(catalog_order) {
    summary = files.summarize(disk.files[file])
    rows.push(["{file}", summary.length.with_commas(), summary.checksum.hex(16)])
  }

  "Final catalog\n" + unicode.format_table(rows, [:left, :right, :left])
}

fn catalog_order(file: File) -> (Text, Int) {
  if file is :generation(group, number) { (group, number) } else { ("{file}", 0) }
}

// Puts the night's results into words.
import unicode
import ./events { Event, Fate, Pins, Recovery }
import ./files { Disk, File, Restores }
import ./night { Night }
import ./plans { Verdict }

// This lines up with the text after a time.
const margin = "          "

pub fn text(night: Night, servers: [Text]) -> Text {
  var report = ""
  for entry in night.log {
    report.add("{clock(entry.time)}  {describe(entry.event, servers)}\n")
  }

  report + "\n" + catalog(night.disk)
}

// Shows the time since the batch began.
fn clock(elapsed: Duration) -> Text {
  seconds = elapsed.seconds()
  "{(seconds / 3600).zero_pad(2)}:{(seconds / 60 % 60).zero_pad(2)}:{(seconds % 60).zero_pad(2)}"
}

pub fn describe(event: Event, servers: [Text]) -> Text {
  match event {
    :job_started(job, server, pins) =>
      "{job} starts on {servers[server]}" + details(pin_lines(pins, "is"))
    :step_finished(job, step, rolled_off) => {
      lines = rolled_off.sorted_by(catalog_order).map(file => "roll off {file}")
      "{job}.{step} finished" + details(lines)
    }
    :job_finished(job) => "{job} is complete"
    :silence(job, step, server) => "no word of {job}.{step} from {servers[server]}"
    :window_closed(job, unfinished, restores) => {
      lines = unfinished.map(step => "{step} hasn't finished") + restore_lines(restores)
      "the batch window closes, so the chain stops in {job}" + details(lines)
    }
    :shut_out(server) => "the store refuses {servers[server]}, which drops its old step"
    :crashed(server) => "* {servers[server]} crashes"
    :rebooted(server) => "* {servers[server]} is back, with an empty disk"
    :cut_off(server, until) => "* {servers[server]} is cut off until {clock(until)}"
    :notice_lost(server) => "* a completion notice from {servers[server]} is lost"
    :recovery(recovery) => {
      heading = "Recovery plan for {recovery.job}, attempt {recovery.attempt}"
      heading + details(plan_lines(recovery, servers))
    }
  }
}

fn plan_lines(recovery: Recovery, servers: [Text]) -> List<Text> {
  Recovery { steps, plan, .. } = recovery
  first = plan.verdicts.find_where(verdict => verdict is not :keep) else panic("no step is to run")
  var lines: List<Text> = [
    "{servers[recovery.old_server]} {fate_text(recovery.fate)}",
    "restart at {steps[first]} on {servers[recovery.new_server]}",
  ]

  for index, verdict in plan.verdicts { lines.push(verdict_line(steps[index], verdict, steps)) }
  lines + restore_lines(plan.restores) + pin_lines(recovery.pins, "is still")
}

table fate_text(fate: Fate) -> Str {
  :absent   => "doesn't answer, so its temporary files count as lost"
  :rebooted => "has rebooted, so its temporary files are lost"
  :alive    => "is still up"
}

fn verdict_line(step: Str, verdict: Verdict, steps: [Text]) -> Text {
  match verdict {
    :keep => "keep   {step}"
    :run => "run    {step}"
    :resume(checkpoint, total) => "resume {step} from checkpoint {checkpoint} of {total}"
    :start_over(file) => "repeat {step}: its checkpoint depends on {file}"
    :repeat(:unfinished) => "repeat {step}: no completion notice came"
    :repeat(:recreates(later, file)) => "repeat {step}: {steps[later]} needs {file}"
    :repeat(:follows(earlier, file)) => "repeat {step}: it used {file} after {steps[earlier]}"
  }
}

fn restore_lines(restores: Restores) -> List<Text> {
  restores.map((file, length) => match length {
    some(kept) => "cut    {file} back to {kept.with_noun("record", "records")}"
    none => "remove {file}"
  })
}

fn details(lines: [Text]) -> Text { lines.map(line => "\n{margin}  {line}").join("") }

fn pin_lines(pins: Pins, verb: Str) -> List<Text> {
  pins.map((reference, file) => "{reference} {verb} {file}")
}

fn catalog(disk: Disk) -> Text {
  var rows: List<List<Text>> = [["FILE", "RECORDS", "CHECKSUM"]]
  for file in disk.files.keys().sorted_by(catalog_order) {
    summary = files.summarize(disk.files[file])
    rows.push(["{file}", summary.length.with_commas(), summary.checksum.hex(16)])
  }

  "Final catalog\n" + unicode.format_table(rows, [:left, :right, :left])
}

fn catalog_order(file: File) -> (Text, Int) {
  if file is :generation(group, number) { (group, number) } else { ("{file}", 0) }
}

// The irpack command. This is the only module that touches files or streams.

import cli
import io
import system
import ./bit_stream { Damaged }
import ./captures { BadLine, Device }
import ./changes
import ./cleaning { Percent, Tolerance }
import ./explanation
import ./listing
import ./pack_reader { Missing, NotAPack }
import ./pack_writer

// Packs infrared remote controls for a small controller, and plays their buttons back exactly.
type Command =
  | pack(captures: cli.FileOrDash, PackOptions)       // pack the captured remotes
  | explain(captures: cli.FileOrDash)                 // show what packing them would infer
  | clean(captures: cli.FileOrDash, CleanOptions)     // print the captures without their jitter
  | play(pack: cli.File, device: Text, button: Text)  // print one button's durations
  | list(pack: cli.File, device: Text?)               // list the devices, or one's buttons
  | unpack(pack: cli.File)                            // print all the captures again

data PackOptions {
  out: cli.File,  // the pack to write
}

data CleanOptions {
  ticks: u32?,        // a duration may move by this many ticks
  percent: Percent?,  // or by this share of it, whichever is more
} where ticks is not none or percent is not none, "clean needs --ticks, --percent or both"

Command is cli.Cli
PackOptions is cli.Cli { out as "-o --out PACK" }
CleanOptions is cli.Cli { ticks as "--ticks N", percent as "--percent P" }

data NoButtons {}
data WouldOverwrite {}
data WouldPrintPack {}

// No command saves anything but a new pack, or saves it over what it found to be other data. And
// none changes a file in any other way.
claim before io.save(path, bytes, _) {
  holds_other_data(path) returned false and pack_writer.pack returned bytes
}

// Nor does it save to a device, where it could neither look first nor replace all or nothing.
claim before io.save(path, _, _) {
  any io.stat(seen) returned found {
    identical(seen, path) and (found is none or found?.kind == :file)
  }
}

// Whatever is saved has a button that a controller can find.
claim before io.save(_, bytes, _) {
  any device: Text {
    any button: Text { pack_reader.open(bytes).find_button(device, button) succeeds }
  }
}

claim never uses files except [files.read, io.save]

fn read_captures(file: cli.FileOrDash) -> List<Device> {
  claim if succeeds { captures.are_named_apart(result) }

  var parser = captures.Parser.new()
  io.reader_or_stdin(file.path()).each_line(line => parser.add_line(line))
  parser.finish()
}

// Whether the path may hold something that packing again couldn't bring back, such as the captures.
fn holds_other_data(path: Path) -> Bool {
  found = io.stat(path) else return false
  if found.kind != :file { return true }
  found.size > 0
    and io.open(path).read_exact(0, pack_reader.magic.size) != copy pack_reader.magic[..]
}

fn pack(file: cli.FileOrDash, out: Path) {
  // What's saved is the pack of the captures that were read.
  claim before io.save(_, bytes, _) {
    any read_captures(_) returned devices { pack_writer.pack(devices) returned bytes }
  }

  // Every refusal comes before the save. After that, only the save itself or the summary can fail.
  claim if fails {
    io.save never called or io.save failed _ or io.write_stdout failed _
  }

  // One button anywhere is enough.
  claim if fails NoButtons(_) {
    any read_captures(_) returned devices {
      every device in devices { device.buttons.is_empty() }
    }
  }

  devices = read_captures(file)
  if devices.all(device => device.buttons.is_empty()) { fail NoButtons {} }
  bytes = pack_writer.pack(devices)
  prove any device in devices {
    device.buttons.first() is some(button)
      and pack_reader.open(bytes).find_button(device.name, button.name) succeeds
  }

  // The summary would end up in the pack.
  if io.is_same_file(out, "/dev/stdout") { fail WouldPrintPack {} }
  if holds_other_data(out) { fail WouldOverwrite {} }
  io.save(out, bytes)

  button_count = devices.sum(device => device.buttons.size)
  io.write_stdout(
    "packed {button_count.with_noun("button", "buttons")} of "
      + "{devices.size.with_noun("device", "devices")} in {bytes.size.with_commas()} bytes\n"
  )
}

spec fn lines_of(devices: [Device]) -> [u8] { devices.flat_map(device => device.lines().bytes) }

fn print_captures(devices: [Device]) {
  claim if succeeds { io.printed() == lines_of(devices) }

  io.with_stdout(add => for device in devices { add(device.lines()) })
}

fn clean(file: cli.FileOrDash, tolerance: Tolerance) {
  claim never uses files except [files.read]

  // Nothing is printed until all the captures have been read, and then it's their cleaning.
  claim before print_captures(printed) {
    any read_captures(_) returned captured { cleaning.clean(captured, tolerance) returned printed }
  }

  claim never uses Stdout except [print_captures]

  captured = read_captures(file)
  cleaned = cleaning.clean(captured, tolerance)
  print_captures(cleaned)
  for i, device in captured {
    for warning in changes.warnings(device, cleaned[i]) { io.print_error(warning) }
  }

  io.print_error(changes.summary(captured, cleaned))
}

fn play(file: Path, device: Str, button: Str) {
  claim never panics

  bytes = io.read(file)
  playing = pack_reader.open(bytes).find_button(device, button)
  io.with_stdout(add => listing.durations(playing, "", add))
}

fn list(file: Path, device: Text?) {
  claim never panics

  bytes = io.read(file)
  io.with_stdout(add => listing.names(pack_reader.open(bytes), device, add))
}

fn unpack(file: Path) {
  claim never panics

  bytes = io.read(file)
  io.with_stdout(add => listing.everything(pack_reader.open(bytes), add))
}

fn run(command: Command) {
  match command {
    :pack(file, options) => pack(file, options.out.path())
    :explain(file) => {
      devices = read_captures(file)
      io.with_stdout(add => for device in devices { add(explanation.explain(device)) })
    }
    :clean(file, options) =>
      clean(file, Tolerance { ticks: options.ticks else 0, percent: options.percent else 0 })
    :play(file, device, button) => play(file.path(), device, button)
    :list(file, device) => list(file.path(), device)
    :unpack(file) => unpack(file.path())
  }
}

fn report(exit_code: u8, message: Str) -> u8 {
  io.report(exit_code, "irpack: {system.unquoted_line(message)}")
}

fn main() -> u8 {
  command = cli.read<Command>("irpack") catch e { return cli.report(e) }
  run(command) catch e {
    return match e {
      BadLine(bad) => report(1, "line {bad.line_number}: {bad.problem.message()}")
      NoButtons(_) => report(1, "the captures have no buttons")
      NotAPack(_) => report(1, "this file isn't a pack")
      Damaged(_) => report(1, "the pack is damaged")
      Missing(missing) => report(1, "there's no {missing} with that name")
      WouldOverwrite(_) =>
        report(2, "the output file exists and isn't a pack, so it was left alone")
      WouldPrintPack(_) => report(2, "a pack can't be written to standard output")
      io.Error(reason) => report(2, "{reason}")
    }
  }

  0
}

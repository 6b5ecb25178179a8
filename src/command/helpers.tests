// What the tests of the whole command share. Call these inside main.tests' `with_tool`.
import server/scenarios { CommandResult, read_file_bytes, run_command, write_file }
import ../grid { Grid }
import ../mesh { Part }
import ../png { Color }
import ../png_reader
import ../shapes { as_obj, box, point, slab }

// `small_view` is shapes.tests' straight view. `roomy_view` has room for a few balloons.
pub const small_view = "--eye 0,0,0 --up 0,-1,0 --fov 90 --width 30 --height 20"
pub const roomy_view = "--eye 0,0,0 --up 0,-1,0 --fov 90 --width 90 --height 60"

pub const usual = "valve.obj lid.obj --find valve {small_view}"

// Looks for the valve in machine.obj, which is given this text, and names the picture a.png.
pub fn run_on(text: Str, options: Str = "", view: Str = small_view) -> CommandResult {
  write_file("machine.obj", text)
  run_command("machine.obj --find valve {options} {view} -o a.png")
}

pub data Outcome { printed: CommandResult, png: List<u8> }

// What's printed and what's drawn, by a run that has to succeed.
pub fn outcome(parts: [Part], options: Str, view: Str = small_view) -> Outcome {
  printed = run_on(as_obj(parts), options, view)
  expect printed.exit_code == 0
  Outcome { printed, png: bytes_of("a.png") }
}

// The lines of standard output, with spaces for tabs.
pub fn lines_for(parts: [Part], options: Str) -> List<Text> {
  text = outcome(parts, options).printed.stdout
  expect text.ends_with("\n") and not text.contains(" ") and not text.contains("\r")
  text.lines().map(line => line.replace("\t", " "))
}

pub fn bytes_of(name: Str) -> List<u8> { read_file_bytes(name) else panic("there's no such file") }

pub fn picture_in(name: Str) -> Grid<Color> { png_reader.decode(bytes_of(name)) }

pub fn is_amber(color: Color) -> Bool {
  color.red > color.green and Int(color.green) > Int(color.blue) + 30
}

pub fn refusal(exit_code: u8, message: Str) -> CommandResult {
  CommandResult { exit_code, stderr: "cutaway: {message}\n" }
}

pub fn named_as_mesh(name: Str) -> CommandResult {
  refusal(2, "the picture can't be named {name}, since it could overwrite a mesh")
}

pub fn valve_and_hood() -> Text {
  as_obj([slab("valve", 3.0, 2.0, 10.0, 12.0), slab("hood", 2.5, 2.0, 5.0, 5.5)])
}

pub fn hose(name: Str) -> Part { box(name, point(-4.0, 0.0, 8.0), point(4.0, 0.8, 8.1)) }

// The three parts in front of a valve, from the outside in.
pub fn layers() -> List<Part> {
  [
    slab("hood", 3.0, 2.4, 6.0, 6.1),
    box("heat-shield", point(-3.2, -2.4, 8.0), point(0.8, 2.4, 8.1)),
    box("fuel-line", point(-5.4, 0.0, 9.0), point(5.4, 0.9, 9.1)),
  ]
}

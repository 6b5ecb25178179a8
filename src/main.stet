// The command line, and all of the reading and writing.
import cli
import io
import system
import vectors { vec3 }
import ./balloon
import ./camera { Camera, FieldOfView, View }
import ./cutaway { Cutaway }
import ./funnel { Taper }
import ./grid { Grid }
import ./layout
import ./lineup { Lineup }
import ./losses
import ./machine { Machine, RepeatedName }
import ./mesh { Part, Point }
import ./paint
import ./pixel { PartId }
import ./png { Color }
import ./projection { Unseen }
import ./raster { Side }
import ./reading { BadFile, coordinate }
import ./steps
import ./targets

// Cuts a tapered window through a machine to show one part, and lists the parts that lost pixels.
data Options {
  meshes: Meshes,
  find: Text,  // the part to show
  eye: Triple,  // where the viewer is
  out: cli.File,  // where to write the picture, as a PNG
  uncuttable: List<Text>,  // never cut this part
  without: List<Text>,  // leave out the parts whose names match, where * is any text
  list_hidden: Bool,  // also list the parts that are cut or outlined behind others
  steps: Bool,  // also say what has to come off, in order, and number it in the picture
  look_at: Triple?,  // the point in the middle of the picture, if not the part's center
  up: Triple = Triple { point: vec3(0.0, 0.0, 1.0) },  // the direction that's up
  fov: FieldOfView = 40.0,  // the angle from the top of the picture to the bottom
  taper: Taper = 25.0,  // the angle between the window's walls and the line of sight
  width: Side = 1600,
  height: Side = 1200,
}

Options is cli.Cli {
  meshes as "MESH",
  find as "--find PART",
  eye as "--eye X,Y,Z",
  out as "-o --out FILE",
  uncuttable as "--uncuttable PART",
  without as "--without PATTERN",
  look_at as "--look-at X,Y,Z",
  up as "--up X,Y,Z",
  fov as "--fov DEGREES",
  taper as "--taper DEGREES"
}

type Meshes = List<cli.File> where it.size > 0

data Triple { point: Point }

Triple is Shown {
  fn text(self) -> Text { "{@point.x},{@point.y},{@point.z}" }
}

Triple is FromText {
  misfit = "must be three numbers, such as 2,-3,1.5"

  fn read(text: Str) -> Triple? {
    [x, y, z] = text.split(',').list() else return none
    Triple {
      point: vec3(try coordinate(x.trim()), try coordinate(y.trim()), try coordinate(z.trim())),
    }
  }
}

// Each case holds the message for the user.
type Failure = cannot_draw(Text) | cannot_start(Text) | cannot_write(Text)

fn read_machine(meshes: [cli.File]) -> Machine {
  var machine = Machine.new()
  for file in meshes {
    contents = io.read(file.path()) catch e { fail Failure.cannot_start(e.unquoted()) }
    machine.add_file(file.text(), contents) catch e {
      message = match e {
        BadFile(problem) => problem.message()
        RepeatedName(repeated) => "an earlier file has a part named {repeated.name} too"
      }

      fail Failure.cannot_draw("{file.text()}: {message}")
    }
  }

  machine
}

fn find_part(machine: Machine, name: Str) -> PartId {
  machine.find(name)
    else fail Failure.cannot_draw("no part is named {name}. Try {machine.suggest(name)}")
}

// The machine that remains, and the parts of it that the options name.
data Job { machine: Machine, chosen: PartId, uncuttable: List<PartId> }

fn read_job(options: Options) -> Job {
  claim if succeeds { result.machine.find(options.find) == result.chosen }

  var machine = read_machine(options.meshes)
  chosen = find_part(machine, options.find)
  machine.leave_out(options.without, chosen) catch e {
    fail Failure.cannot_draw("no part matches --without '{e.pattern}'")
  }

  uncuttable = options.uncuttable.map(name => find_part(machine, name))
  Job { machine, chosen, uncuttable }
}

fn view_of(job: Job, options: Options) -> View {
  center = job.machine.parts[job.chosen].mesh.center() else panic("a part that was read has a face")
  View {
    eye: options.eye.point,
    look_at: options.look_at?.point else center,
    up: options.up.point,
    field_of_view: options.fov,
    width: options.width,
    height: options.height,
  }
}

fn unseen_message(problem: Unseen, chosen_name: Str) -> Text {
  match problem {
    :out_of_view => "{chosen_name} covers no pixel of the picture from this viewpoint"
    :eye_touches(name) => "the eye is inside {name}, or right against it"
  }
}

// What's printed: `text` on standard output, and then each warning on standard error.
data Report { text: Text, warnings: List<Text> = [] }

// Returns the PNG, and what's to be printed.
fn draw(job: Job, options: Options) -> (List<u8>, Report) {
  proved require job.machine.find(options.find) == job.chosen

  // The picture is amber at just the pixels of the silhouette of the part that was asked for.
  claim before png.encode(picture) {
    any Camera.new(_) returned camera {
      job.machine.find(options.find) is some(asked) and every at, color in picture.cells {
        paint.is_amber(color) == projection.is_on_silhouette(job.machine.parts, asked, camera, at)
      }
    }
  }

  parts = job.machine.parts
  camera = Camera.new(view_of(job, options)) catch e { fail Failure.cannot_draw(e.message) }
  cut = cutaway.render(parts, job.chosen, job.uncuttable, camera, options.taper) catch problem {
    fail Failure.cannot_draw(unseen_message(problem, options.find))
  }

  var picture = paint.paint(cut.spots, camera.focal_length)
  var report = Report { text: losses.report(cut, parts, options.list_hidden) }
  if options.steps { add_steps(edit picture, edit report, job, cut, camera) }
  (png.encode(picture), report)
}

// Adds what has to come off: the balloons, the steps' lines and any warnings about them.
fn add_steps(
  edit picture: Grid<Color>,
  edit report: Report,
  job: Job,
  cut: Cutaway,
  camera: Camera,
) {
  proved require balloon.is_amber_on_chosen(picture, cut.spots)
  claim balloon.is_amber_on_chosen(picture, cut.spots)

  // This projects the machine a second time. `render` frees its own figures when it returns, so
  // that a run without --steps doesn't hold them while it paints and encodes the picture.
  parts = job.machine.parts
  lineup = Lineup.new(parts, job.chosen, camera) catch _ { panic("this view was just drawn") }
  plan = steps.plan(lineup)
  report.text.add(steps.report(plan, parts, job.chosen))

  balloons = layout.place(targets.find(plan.removals, cut, picture, lineup), cut.spots)
  balloon.draw(edit picture, balloons, cut.spots)
  report.warnings += step_warnings(parts[job.chosen], camera, plan.removals.size - balloons.size)
}

// `unnumbered` counts the parts in the way whose balloons there was no room for.
fn step_warnings(chosen: Part, camera: Camera, unnumbered: Int) -> List<Text> {
  var warnings = List<Text>()
  if not chosen.mesh.points.all(point => camera.takes_in(point)) {
    name = system.unquoted_line(chosen.name)
    warnings.push("{name} runs out of the picture, so the steps count only what's in it")
  }

  if unnumbered > 0 {
    parts_have = if unnumbered == 1 { "part has" } else { "parts have" }
    warnings.push("{unnumbered} {parts_have} no balloon, for lack of room")
  }

  warnings
}

// If the picture's name is forgotten, a shell turns `-o *.stl` into a mesh that isn't an input.
fn refuse_mesh_name(name: Str) {
  if name.lower_ascii().ends_with(".obj") or name.lower_ascii().ends_with(".stl") {
    fail Failure.cannot_start("the picture can't be named {name}, since it could overwrite a mesh")
  }
}

fn refuse_input(out: cli.File, meshes: [cli.File]) {
  for file in meshes {
    is_input = io.is_same_file(file.path(), out.path()) catch e {
      fail Failure.cannot_start(e.unquoted())
    }

    if is_input {
      fail Failure.cannot_start("the picture would overwrite {file.text()}")
    }
  }
}

fn run(options: Options) {
  // Nothing is saved until every mesh has been found to be a different file from the output.
  claim before io.save_or_print(out, _) {
    out is some(path) and every file in options.meshes {
      any io.is_same_file(first, second) returned is_same {
        not is_same and identical(first, file.path()) and identical(second, path)
      }
    }
  }

  // Nor is anything saved under a name that ends as a mesh's does, in any case.
  claim before io.save_or_print(out, _) {
    out is some(path)
      and identical(path, options.out.path())
      and not options.out.text().lower_ascii().ends_with(".obj")
      and not options.out.text().lower_ascii().ends_with(".stl")
  }

  refuse_mesh_name(options.out.text())
  refuse_input(options.out, options.meshes)
  (picture, report) = draw(read_job(options), options)
  io.save_or_print(options.out.path(), add => add(picture)) catch e {
    fail Failure.cannot_write("the picture wasn't written: {e.unquoted()}")
  }

  io.with_stdout(add => add(report.text)) catch e {
    fail Failure.cannot_write("the list is incomplete: {e.text()}")
  }

  for warning in report.warnings { io.print_error("cutaway: {warning}") }
}

// Prints the message on standard error, with any control characters escaped, and returns the code.
fn report_error(exit_code: u8, message: Str) -> u8 {
  io.report(exit_code, "cutaway: {system.unquoted_line(message)}")
}

fn main() -> u8 {
  // Only `run` writes a file, and only in the way that its claim covers.
  claim never uses files except [io.read, io.is_same_file, io.save_or_print]
  claim never uses io.save_or_print except [run]

  options = cli.read<Options>("cutaway") catch e { return cli.report(e) }
  run(options) catch failure {
    return match failure {
      :cannot_draw(message) => report_error(1, message)
      :cannot_start(message) => report_error(2, message)
      :cannot_write(message) => report_error(3, message)
    }
  }

  0
}

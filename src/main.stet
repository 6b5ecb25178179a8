// The command line, and all of the reading and writing.
import cli
import io
import system
import vectors { vec3 }
import ./balloon
import ./camera { Camera, FieldOfView, View }
import ./cutaway
import ./funnel { Taper }
import ./layout
import ./lineup { Lineup }
import ./losses
import ./machine { Machine, RepeatedName }
import ./mesh { Point }
import ./paint
import ./pixel { PartId }
import ./png
import ./projection
import ./raster { Side }
import ./reading { BadFile, coordinate }
import ./steps
import ./targets

// Cuts a tapered window through a machine to show one part, and lists the parts that lost pixels.
data Options {
  meshes: Meshes,
  find: Text,  // the part to show
  eye: Triple,  // where the viewer is
  out: cli.File,  // where to write the picture, as a PNG
  uncuttable: List<Text>,  // never cut this part (may be repeated)
  without: List<Text>,  // leave out the parts whose names match, where * is any text
  list_hidden: Bool,  // also list the parts that are cut or outlined behind others
  steps: Bool,  // also say what has to come off, in order, and number it in the picture
  look_at: Triple?,  // the point in the middle of the picture, if not the part's center
  up: Triple = Triple { point: vec3(0.0, 0.0, 1.0) },  // the direction that's up
  fov: FieldOfView = 40.0,  // the angle from the top of the picture to the bottom
  taper: Taper = 25.0,  // the angle between the window's walls and the line of sight
  width: Side = 1600,
  height: Side = 1200,
}

Options is cli.Cli {
  meshes as "MESH",
  find as "--find PART",
  eye as "--eye X,Y,Z",
  out as "-o --out FILE",
  uncuttable as "--uncuttable PART",
  without as "--without PATTERN",
  look_at as "--look-at X,Y,Z",
  up as "--up X,Y,Z",
  fov as "--fov DEGREES",
  taper as "--taper DEGREES"
}

type Meshes = List<cli.File> where it.size > 0

data Triple { point: Point }

Triple is Shown {
  fn text(self) -> Text { "{@point.x},{@point.y},{@point.z}" }
}

Triple is FromText {
  misfit = "must be three numbers, such as 2,-3,1.5"

  fn read(text: Str) -> Triple? {
    [x, y, z] = text.split(',').list() else return none
    Triple {
      point: vec3(try coordinate(x.trim()), try coordinate(y.trim()), try coordinate(z.trim())),
    }
  }
}

// Each case holds the message for the user.
type Failure = cannot_draw(Text) | cannot_start(Text) | cannot_write(Text)

fn read_machine(meshes: [cli.File]) -> Machine {
  var machine = Machine.new()
  for file in meshes {
    contents = io.read(file.path()) catch e { fail Failure.cannot_start(e.unquoted()) }
    machine.add_file(file.text(), contents) catch e {
      message = match e {
        BadFile(problem) => problem.message()
        RepeatedName(repeated) => "an earlier file has a part named {repeated.name} too"
      }

      fail Failure.cannot_draw("{file.text()}: {message}")
    }
  }

  machine
}

fn find_part(machine: Machine, name: Str) -> PartId {
  machine.find(name)
    else fail Failure.cannot_draw("no part is named {name}. Try {machine.suggest(name)}")
}

fn read_remaining(options: Options) -> Machine {
  var machine = read_machine(options.meshes)
  chosen = find_part(machine, options.find)
  machine.leave_out(options.without, chosen) catch e {
    fail Failure.cannot_draw("no part matches --without '{e.pattern}'")
  }

  machine
}

// `unnumbered` counts the parts in the way whose balloons there was no room for. The steps are
// partial if some of the chosen part is out of the picture.
data Drawing { picture: List<u8>, list: Text, unnumbered: Int, are_steps_partial: Bool }

fn draw(machine: Machine, options: Options) -> Drawing {
  // The picture is amber at just the pixels of the silhouette of the part that was asked for.
  claim before png.encode(picture) {
    any Camera.new(_) returned camera {
      machine.find(options.find) is some(asked) and every at, color in picture.cells {
        paint.is_amber(color) == projection.is_on_silhouette(machine.parts, asked, camera, at)
      }
    }
  }

  chosen = find_part(machine, options.find)
  uncuttable = options.uncuttable.map(name => find_part(machine, name))
  center = machine.parts[chosen].mesh.center() else panic("a part that was read has a face")
  camera = Camera.new(View {
    eye: options.eye.point,
    look_at: options.look_at?.point else center,
    up: options.up.point,
    field_of_view: options.fov,
    width: options.width,
    height: options.height,
  }) catch problem {
    fail Failure.cannot_draw(problem.message)
  }

  cut = cutaway.render(machine.parts, chosen, uncuttable, camera, options.taper) catch problem {
    fail Failure.cannot_draw(match problem {
      :out_of_view => "{options.find} covers no pixel of the picture from this viewpoint"
      :eye_touches(name) => "the eye is inside {name}, or right against it"
    })
  }

  var picture = paint.paint(cut.spots, camera.focal_length)
  var list = losses.report(cut, machine.parts, options.list_hidden), unnumbered = 0
  if options.steps {
    lineup = Lineup.new(machine.parts, chosen, camera) catch _ { panic("this view was just drawn") }
    plan = steps.plan(lineup)
    list.add(steps.report(plan, machine.parts, chosen))

    balloons = layout.place(targets.find(plan.removals, cut, picture, lineup), cut.spots)
    balloon.draw(edit picture, balloons, cut.spots)
    unnumbered = plan.removals.size - balloons.size
  }

  are_steps_partial =
    options.steps and not machine.parts[chosen].mesh.points.all(point => camera.takes_in(point))
  Drawing { picture: png.encode(picture), list, unnumbered, are_steps_partial }
}

fn run(options: Options) {
  // Nothing is saved until every mesh has been found to be a different file from the output.
  claim before io.save_or_print(out, _) {
    out is some(path) and every file in options.meshes {
      any io.is_same_file(first, second) returned is_same {
        not is_same and identical(first, file.path()) and identical(second, path)
      }
    }
  }

  // Nor is anything saved under a name that ends as a mesh's does, in any case.
  claim before io.save_or_print(out, _) {
    out is some(path)
      and identical(path, options.out.path())
      and not options.out.text().lower_ascii().ends_with(".obj")
      and not options.out.text().lower_ascii().ends_with(".stl")
  }

  // If the picture's name is forgotten, a shell turns `-o *.stl` into a mesh that isn't an input.
  name = options.out.text()
  if name.lower_ascii().ends_with(".obj") or name.lower_ascii().ends_with(".stl") {
    fail Failure.cannot_start("the picture can't be named {name}, since it could overwrite a mesh")
  }

  for file in options.meshes {
    is_input = io.is_same_file(file.path(), options.out.path()) catch e {
      fail Failure.cannot_start(e.unquoted())
    }

    if is_input {
      fail Failure.cannot_start("the picture would overwrite {file.text()}")
    }
  }

  drawing = draw(read_remaining(options), options)
  io.save_or_print(options.out.path(), add => add(drawing.picture)) catch e {
    fail Failure.cannot_write("the picture wasn't written: {e.unquoted()}")
  }

  io.with_stdout(add => add(drawing.list)) catch e {
    fail Failure.cannot_write("the list is incomplete: {e.text()}")
  }

  if drawing.are_steps_partial {
    part = system.unquoted_line(options.find)
    io.print_error("cutaway: {part} runs out of the picture, so the steps count only what's in it")
  }

  if drawing.unnumbered > 0 {
    parts_have = if drawing.unnumbered == 1 { "part has" } else { "parts have" }
    io.print_error("cutaway: {drawing.unnumbered} {parts_have} no balloon, for lack of room")
  }
}

// Prints the message on standard error, with any control characters escaped, and returns the code.
fn report_error(exit_code: u8, message: Str) -> u8 {
  io.report(exit_code, "cutaway: {system.unquoted_line(message)}")
}

fn main() -> u8 {
  // Only `run` writes a file, and only in the way that its claim covers.
  claim never uses files except [io.read, io.is_same_file, io.save_or_print]
  claim never uses io.save_or_print except [run]

  options = cli.read<Options>("cutaway") catch e { return cli.report(e) }
  run(options) catch failure {
    return match failure {
      :cannot_draw(message) => report_error(1, message)
      :cannot_start(message) => report_error(2, message)
      :cannot_write(message) => report_error(3, message)
    }
  }

  0
}

import cli
import io
import system
import ./description
import ./elasticity
import ./grid
import ./optics { Filters }
import ./part { Refusal }
import ./picture

type Degrees = F64 where -360.0 <= it <= 360.0, "must be from -360 to 360"

// Shows the stress in a flat plastic part, as the colored bands that polarized light reveals.
data Options {
  part: cli.File,
  out: cli.File,            // the folder to save in
  cells: grid.Cells = 150,  // grid cells along the part's longer side, each 8 pixels wide
  angle: Degrees?,          // use plain filters at this angle, in place of circular ones
}

Options is cli.Cli {
  part as "PART", out as "-o --out FOLDER", angle as "--angle DEGREES"
}

fn run(options: Options) {
  described = description.parse(io.read_text(options.part.path()))
  solution = elasticity.solve(described, options.cells)
  filters: Filters = if options.angle is some(degrees) { :plain(degrees) } else { :circular }
  save_all(options, [
    ("fringes.ppm", picture.fringes(solution, filters).ppm()),
    ("bands.ppm", picture.bands(solution).ppm()),
  ])
}

fn save_all(options: Options, files: [(Str, List<u8>)]) {
  folder = options.out.path()
  for (name, _) in files {
    if io.is_same_file(options.part.path(), "{folder}/{name}") {
      fail Refusal { reason: "saving {name} would overwrite this description" }
    }
  }

  io.make_folders(folder)
  for (name, bytes) in files { io.save("{folder}/{name}", bytes) }
}

fn main() -> u8 {
  options = cli.read<Options>("fringes") catch e { return cli.report(e) }
  run(options) catch e {
    return match e {
      Refusal(refusal) =>
        io.report(1, "fringes: {options.part}: {system.unquoted_line(refusal.message())}")
      io.Error(reason) => io.report(2, "fringes: {reason}")
    }
  }

  0
}

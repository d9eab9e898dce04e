import cli
import io
import system
import ./description
import ./design { Design }
import ./elasticity
import ./grid
import ./optics { Filters }
import ./part { Refusal }
import ./picture
import ./sheet

type Degrees = F64 where -360.0 <= it <= 360.0, "must be from -360 to 360"
type Count = Int where it >= 1, "must be at least 1"
type Distance = F64 where it > 0.0, "must be more than 0"

// Shows the stress in a flat plastic part, as the colored bands that polarized light reveals.
data Options {
  part: cli.File,
  out: cli.File,            // the folder to save in
  cells: grid.Cells = 150,  // grid cells along the part's longer side, each 8 pixels wide
  angle: Degrees?,          // use plain filters at this angle, in place of circular ones
  spots: Count = 6,         // list at most this many hot spots
  apart: Distance?,         // keep them this far apart (default: a 16th of the longer side)
}

Options is cli.Cli {
  part as "PART", out as "-o --out FOLDER", angle as "--angle DEGREES", apart as "--apart MM"
}

// Nothing is saved or listed for a part that's loose, or whose description has a mistake.
claim before save_all(_, _) { description.parse returned _ and elasticity.solve returned _ }
claim before io.write_stdout(_) { save_all returned _ }
claim never uses files except [files.read, save_all]

// The pictures that are saved for a part with no load are black.
claim before picture.Picture.ppm(shown) {
  last description.parse returned described and (not described.is_unloaded() or shown.is_black())
}

fn run(options: Options) {
  described = description.parse(io.read_text(options.part.path()))
  solution = elasticity.solve(described, options.cells)
  apart_mm = options.apart else (solution.mask.grid.longer_side_mm() / 16.0)
  design = Design(described, solution, options.spots, apart_mm)
  findings = design.findings

  filters: Filters = if options.angle is some(degrees) { :plain(degrees) } else { :circular }
  fringes = picture.fringes(design.solution, filters)
  save_all(options, [
    ("fringes.ppm", fringes.ppm()),
    ("bands.ppm", picture.bands(design.solution).ppm()),
    ("hot-spots.txt", findings.text().into_bytes()),
    ("sheet.svg", sheet.svg(findings, design.solution.mask, fringes).into_bytes()),
  ])
  io.write_stdout(findings.text())
}

fn save_all(options: Options, files: [(Str, List<u8>)]) {
  folder = options.out.path()
  for (name, _) in files {
    if io.is_same_file(options.part.path(), "{folder}/{name}") {
      fail Refusal { reason: "saving {name} would overwrite this description" }
    }
  }

  io.make_folders(folder)
  for (name, bytes) in files { io.save("{folder}/{name}", bytes) }
}

fn main() -> u8 {
  options = cli.read<Options>("fringes") catch e { return cli.report(e) }
  run(options) catch e {
    return match e {
      Refusal(refusal) =>
        io.report(1, "fringes: {options.part}: {system.unquoted_line(refusal.message())}")
      io.Error(reason) => io.report(2, "fringes: {reason}")
    }
  }

  0
}

import cli
import io
import system
import ./comparison { Comparison }
import ./description
import ./design { Design }
import ./elasticity
import ./grid { Grid }
import ./mask
import ./optics { Filters }
import ./part { Part, Refusal }
import ./picture { Picture }
import ./rect { Rect }
import ./sheet

type Degrees = F64 where -360.0 <= it <= 360.0, "must be from -360 to 360"
type Count = Int where it >= 1, "must be at least 1"
type Distance = F64 where it > 0.0, "must be more than 0"
type Others = List<cli.File> where it.size <= 3, "can be given at most three times"

// Shows the stress in a flat plastic part, as the colored bands that polarized light reveals.
data Options {
  part: cli.File,
  out: cli.File,            // the folder to save in
  against: Others = [],     // compare it with up to three other designs, on one grid
  cells: grid.Cells = 150,  // grid cells along the plastic's longer side, each 8 pixels wide
  angle: Degrees?,          // use plain filters at this angle, in place of circular ones
  spots: Count = 6,         // list at most this many hot spots
  apart: Distance?,         // keep them this far apart (default: a 16th of the longer side)
  skip_contacts: Bool,      // leave out the spots at loads and supports, but never the worst spot
}

Options is cli.Cli {
  part as "PART",
  out as "-o --out FOLDER",
  against as "--against PART",
  angle as "--angle DEGREES",
  apart as "--apart MM"
}

// Nothing is saved or listed if any design is loose, or its description has a mistake.
claim before save_all(_, _) { description.parse returned _ and elasticity.solve returned _ }

claim before save_all(_, _) {
  description.parse never failed and elasticity.solve never failed
}

claim before io.write_stdout(_) { save_all returned _ }
claim never uses files except [files.read, save_all]

// The pictures that are saved are black, unless some design has a load.
claim before picture.Picture.ppm(shown) { shown.is_black() or has_read_a_load() }

spec fn has_read_a_load() -> Bool {
  any description.parse returned described { not described.is_unloaded() }
}

// A refusal, and the description that it's about.
data Refused { file: cli.File, refusal: Refusal }

fn Options.descriptions(self) -> List<cli.File> { [@part] + @against }

fn run(options: Options) {
  designs = solve_all(options)
  filters: Filters = if options.angle is some(degrees) { :plain(degrees) } else { :circular }
  fringes = designs.map(design => picture.fringes(design.solution, filters))
  bands = designs.map(design => picture.bands(design.solution))
  (list, page) = list_and_sheet(options, designs, fringes) catch _ {
    panic("each load and support was found when its design was solved")
  }

  save_all(options, [
    ("fringes.ppm", picture.side_by_side(fringes).ppm()),
    ("bands.ppm", picture.side_by_side(bands).ppm()),
    ("hot-spots.txt", copy list.bytes),
    ("sheet.svg", page.into_bytes()),
  ])
  io.write_stdout(list)
}

fn solve_all(options: Options) -> List<Design> {
  claim if succeeds {
    has_read_a_load() or every design in result { design.solution.is_at_rest() }
  }

  files = options.descriptions()
  texts = files.map(file => io.read_text(file.path()))
  var parts = List<Part>(), boxes = List<Rect>()
  for index, file in files {
    invariant has_read_a_load() or every described in parts { described.is_unloaded() }

    described = description.parse(texts[index]) catch refusal { fail Refused { file, refusal } }
    boxes.push(mask.bounds_of(described.shapes) catch refusal { fail Refused { file, refusal } })
    parts.push(described)
  }

  var designs = List<Design>()
  for index, described in parts {
    solution = elasticity.solve(described, options.cells, boxes) catch refusal {
      fail Refused { file: files[index], refusal }
    }

    apart_mm = options.apart_mm(solution.mask.grid)
    designs.push(Design(described, solution, options.spots, apart_mm, options.skip_contacts))
  }

  designs
}

fn Options.apart_mm(self, area: Grid) -> F64 { @apart else (area.longer_side_mm() / 16.0) }

fn list_and_sheet(options: Options, designs: [Design], fringes: [Picture]) -> (Text, Text) {
  if designs is [only] {
    return (only.findings.text(), sheet.svg(only.findings, only.solution.mask, fringes[0]))
  }

  compared = Comparison(designs, options.apart_mm(designs[0].findings.grid))
  (compared.text(), sheet.of_comparison(compared, designs, fringes))
}

fn save_all(options: Options, files: [(Str, List<u8>)]) {
  folder = options.out.path()
  for (name, _) in files {
    for file in options.descriptions() {
      if io.is_same_file(file.path(), "{folder}/{name}") {
        reason = "saving {name} would overwrite this description"
        fail Refused { file, refusal: Refusal { reason } }
      }
    }
  }

  io.make_folders(folder)
  for (name, bytes) in files { io.save("{folder}/{name}", bytes) }
}

fn main() -> u8 {
  options = cli.read<Options>("fringes") catch e { return cli.report(e) }
  run(options) catch e {
    return match e {
      Refused { file, refusal } =>
        io.report(1, "fringes: {file}: {system.unquoted_line(refusal.message())}")
      io.Error(reason) => io.report(2, "fringes: {reason}")
    }
  }

  0
}

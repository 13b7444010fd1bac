import cli
import io
import system
import unicode
import ./car { Car, TrimId }
import ./drawing
import ./listing
import ./page
import ./report
import ./search

// Draws a car's buses and controllers, and the route that an update takes to each.
data Options {
  file: cli.FileOrDash,  // the model's listing in JSON, or - for standard input
  trim: Text?,           // show only this trim
  routes: Bool,          // list the routes as text, in place of the picture
  out: cli.File?,        // save to this file, in place of printing
}

Options is cli.Cli {
  file as "FILE", trim as "-t --trim NAME", routes as "-r --routes", out as "-o --out FILE"
}

// A command line that parses, but asks for something that can't be done.
data BadOption { message: Text }

fn chosen_trims(car: Car, choice: Str?) -> List<TrimId> {
  name = choice else return List.filled_by(car.trims.size, trim => trim)
  trim = car.trims.find_where(listed => unicode.name_key(listed) == unicode.name_key(name))
    else fail BadOption { message: "there's no trim \"{name}\", only {car.trims.join(", ")}" }
  [trim]
}

// Refuses a listing that `out` would overwrite, even one that's redirected to standard input.
fn read_listing(path: Path?, out: Path?) -> List<u8> {
  refusal = BadOption { message: "--out would overwrite the listing" }
  if path is some(input) {
    if out is some(target) and io.is_same_file(input, target) { fail refusal }
    return io.reader(input).read_all()
  }

  redirected = io.open_stdin() else return io.read_stdin()
  if out is some(target)
      and io.stat(target) is some(stat)
      and stat.is_same_file(redirected.stat()) {
    fail refusal
  }

  redirected.read_all()
}

fn run(options: Options) {
  // Whichever trims are chosen, their sheets get the layout of the whole listing.
  claim before page.draw(drawn, layout, _) {
    last listing.parse returned listed and drawn == listed and layout == search.arrange(listed)
  }

  claim never uses drawing.Drawing.network except [page.draw]

  car = listing.parse(read_listing(options.file.path(), options.out?.path()))
  trims = chosen_trims(car, options.trim)
  output = if options.routes {
    trims.map(trim => report.write(car, trim)).join("\n")
  } else {
    page.draw(car, search.arrange(car), trims)
  }

  io.save_or_print(options.out?.path(), add => add(output))
}

fn report_error(exit_code: u8, message: Str) -> u8 {
  io.report(exit_code, "busmap: {system.unquoted_line(message)}")
}

fn main() -> u8 {
  options = cli.read<Options>("busmap") catch e { return cli.report(e) }
  run(options) catch e {
    return match e {
      listing.Mistake(mistake) => report_error(1, mistake.message)
      BadOption(option) => report_error(2, option.message)
      io.Error(reason) => report_error(2, "{reason}")
    }
  }

  0
}

import cli
import io
import system
import unicode
import ./car { Car, TrimId }
import ./listing
import ./report

// Draws a car's buses and controllers, and the route that an update takes to each.
data Options {
  file: cli.FileOrDash,  // the model's listing in JSON, or - for standard input
  trim: Text?,           // show only this trim
}

Options is cli.Cli { file as "FILE", trim as "-t --trim NAME" }

// A command line that parses, but asks for something that can't be done.
data BadOption { message: Text }

fn chosen_trims(car: Car, choice: Str?) -> List<TrimId> {
  name = choice else return List.filled_by(car.trims.size, trim => trim)
  trim = car.trims.find_where(listed => unicode.name_key(listed) == unicode.name_key(name))
    else fail BadOption { message: "there's no trim \"{name}\", only {car.trims.join(", ")}" }
  [trim]
}

fn run(options: Options) {
  car = listing.parse(io.reader_or_stdin(options.file.path()).read_all())
  trims = chosen_trims(car, options.trim)
  io.write_stdout(trims.map(trim => report.write(car, trim)).join("\n"))
}

fn report_error(exit_code: u8, message: Str) -> u8 {
  io.report(exit_code, "busmap: {system.unquoted_line(message)}")
}

fn main() -> u8 {
  options = cli.read<Options>("busmap") catch e { return cli.report(e) }
  run(options) catch e {
    return match e {
      listing.Mistake(mistake) => report_error(1, mistake.message)
      BadOption(option) => report_error(2, option.message)
      io.Error(reason) => report_error(2, "{reason}")
    }
  }

  0
}

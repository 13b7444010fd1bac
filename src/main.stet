import cli
import io
import system
import ./listing

// Draws a car's buses and controllers, and the route that an update takes to each.
data Options {
  file: cli.FileOrDash,  // the model's listing in JSON, or - for standard input
}

Options is cli.Cli { file as "FILE" }

fn run(options: Options) {
  car = listing.parse(io.reader_or_stdin(options.file.path()).read_all())
  Console.print("{car.model}: {car.controllers.size} controllers on {car.buses.size} buses")
}

fn report_error(exit_code: u8, message: Str) -> u8 {
  io.report(exit_code, "busmap: {system.unquoted_line(message)}")
}

fn main() -> u8 {
  options = cli.read<Options>("busmap") catch e { return cli.report(e) }
  run(options) catch e {
    return match e {
      listing.Mistake(mistake) => report_error(1, mistake.message)
      io.Error(reason) => report_error(2, "{reason}")
    }
  }

  0
}

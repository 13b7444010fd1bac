import cli
import io
import system
import ./campaign
import ./car { Car, TrimId }
import ./drawing
import ./input { Mistake, name_key }
import ./listing
import ./page
import ./plan { Plan }
import ./report
import ./search
import ./update { Update }

// Draws a car's buses and controllers, and the route that an update takes to each.
data Options {
  file: cli.FileOrDash,  // the model's listing in JSON, or - for standard input
  trim: Text?,           // show only this trim
  routes: Bool,          // list the routes as text, in place of the picture
  campaign: cli.File?,   // plan the updates in this JSON file, and add a timeline to each sheet
  plan: Bool,            // list the campaign's plan as text, in place of the picture
  out: cli.File?,        // save to this file, in place of printing
}
  where not (routes and (plan or campaign is not none)),
    "--routes can't be used with --campaign or --plan",
    not plan or campaign is not none, "--plan needs --campaign"

Options is cli.Cli {
  file as "FILE",
  trim as "-t --trim NAME",
  routes as "-r --routes",
  campaign as "--campaign FILE",
  plan as "--plan",
  out as "-o --out FILE"
}

// A command line that parses, but asks for something that can't be done.
data BadOption { message: Text }

fn chosen_trims(car: Car, choice: Str?) -> List<TrimId> {
  name = choice else return List.filled_by(car.trims.size, trim => trim)
  trim = car.trims.find_where(listed => name_key(listed) == name_key(name))
    else fail BadOption { message: "there's no trim \"{name}\", only {car.trims.join(", ")}" }
  [trim]
}

fn read_campaign(car: Car, file: cli.File?) -> List<Update>? {
  campaign.parse(car, io.read(try file?.path()))
}

// Nothing says where a pipe's contents came from, so this goes by what's in the file. A listing or
// a campaign may be too broken to parse, but it still has a brace, even in UTF-16 or Latin-1.
fn may_hold_input(out: Path?) -> Bool {
  path = out else return false
  if io.stat(path)?.kind != :file { return false }
  contents = io.read(path)
  contents.has('{') and not contents.starts_with("<svg")
}

fn run(options: Options) {
  // Whichever trims are chosen, their sheets get the layout of the whole listing.
  claim before page.draw(drawn, layout, _, _) {
    last listing.parse returned listed and drawn == listed and layout == search.arrange(listed)
  }

  claim never uses drawing.Drawing.network except [page.draw]

  // The only write is the output's, and it never lands on a listing or a campaign.
  claim before io.save_or_print(target, _) { last may_hold_input(target) returned false }
  claim never uses files except [files.read, io.save_or_print]

  car = listing.parse(io.reader_or_stdin(options.file.path()).read_all())
  trims = chosen_trims(car, options.trim)
  updates = read_campaign(car, options.campaign)
  output = if options.routes {
    trims.map(trim => report.write(car, trim)).join("\n")
  } else if options.plan and updates is some(listed) {
    trims.map(trim => report.write_plan(car, trim, Plan(car, trim, listed))).join("\n")
  } else {
    page.draw(car, search.arrange(car), trims, updates)
  }

  out = options.out?.path()
  if may_hold_input(out) {
    fail BadOption { message: "--out would overwrite a file that may be a listing or a campaign" }
  }

  io.save_or_print(out, add => add(output))
}

fn report_error(exit_code: u8, message: Str) -> u8 {
  // unquoted_line escapes every control character but a tab.
  io.report(exit_code, "busmap: {system.unquoted_line(message.replace("\t", `\x09`))}")
}

fn main() -> u8 {
  options = cli.read<Options>("busmap") catch e { return cli.report(e) }
  run(options) catch e {
    return match e {
      Mistake(mistake) => report_error(1, mistake.message)
      BadOption(option) => report_error(2, option.message)
      io.Error(reason) => report_error(2, "{reason}")
    }
  }

  0
}

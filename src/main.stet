// The command that drives the library. No other module reads or writes anything.
import cli
import io
import system
import ./accounts { Account }
import ./allowance_report
import ./explanation_report
import ./explanations
import ./plans { Name }

// Divides next week's computing hours down a tree of institutions, projects and users.
data Options {
  machine: Name?,  // show only this kind of machine
  command: Command,
}

type Command =
  | allocate(plan: cli.FileOrDash, Allocate)  // print everyone's allowance
  // compare two paths, such as north/climate/ann
  | explain(plan: cli.FileOrDash, first: Text, second: Text)

data Allocate {
  json: Bool,  // print JSON in place of tables
}

Options is cli.Cli { machine as "--machine NAME", command as "COMMAND" }
Allocate is cli.Cli

// Returns the root account of the one machine that's named, or else of every machine.
fn allocate_from(file: cli.FileOrDash, only: Name?) -> List<Account> {
  plan = plans.read(io.reader_or_stdin(file.path()).read_all())
  machines = if only is some(machine) { [machine] } else { plan.machines.keys() }
  machines.map(machine => accounts.allocate(plan, machine))
}

fn output_for(options: Options) -> Text {
  match options.command {
    :allocate(file, allocate) => {
      roots = allocate_from(file, options.machine)
      if allocate.json { return allowance_report.as_json(roots) }
      roots.map(root => allowance_report.as_table(root)).join("\n")
    }
    :explain(file, first, second) => {
      roots = allocate_from(file, options.machine)
      roots
        .map(root => explanation_report.as_text(explanations.explain(root, first, second)))
        .join("\n")
    }
  }
}

fn report_error(exit_code: u8, message: Str) -> u8 {
  io.report(exit_code, "fairshare: {system.unquoted_line(message)}")
}

fn main() -> u8 {
  options = cli.read<Options>("fairshare") catch e { return cli.report(e) }
  output = output_for(options) catch e {
    return report_error(if e is io.Error(_) { 2 } else { 1 }, "{e}")
  }

  io.with_stdout(add => add(output)) catch e {
    return report_error(3, "the output is incomplete: {e}")
  }

  0
}

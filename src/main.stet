// The sliderule command: reads the command line, and prints or saves what was asked for.
import cli
import io
import ./listings

// Makes slide rules to print on card. All sizes are in millimeters.
type Command =
  | scales  // list the scales that a rule can carry

Command is cli.Cli

fn output_of(command: Command) -> Text {
  match command {
    :scales => listings.of_scales()
  }
}

fn main() -> u8 {
  command = cli.read<Command>("sliderule") catch e { return cli.report(e) }
  io.write_stdout(output_of(command)) catch e { return io.report(1, "sliderule: {e}") }
  0
}

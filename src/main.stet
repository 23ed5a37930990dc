// The sliderule command: reads the command line, and prints or saves what was asked for.
import cli
import io
import system
import ./listings
import ./scales { Scale }
import ./sizes { Extent, MinGap }

// Makes slide rules to print on card. All sizes are in millimeters.
type Command =
  | scales                            // list the scales that a rule can carry
  | stretches(scale: Scale, Listing)  // list the stretches of a straight scale, with their steps
  | ticks(scale: Scale, Listing)      // list the ticks of a straight scale, with their places

data Listing {
  length: Extent = 250,  // the length of the scale
  gap: MinGap = 0.5,     // the least distance between two ticks
}

Command is cli.Cli
Listing is cli.Cli { length as "-l --length MM", gap as "-g --gap MM" }

fn output_of(command: Command) -> Text {
  match command {
    :scales => listings.of_scales()
    :stretches(scale, listing) => listings.of_stretches(scale, listing.length, listing.gap)
    :ticks(scale, listing) => listings.of_ticks(scale, listing.length, listing.gap)
  }
}

fn main() -> u8 {
  command = cli.read<Command>("sliderule") catch e { return cli.report(e) }
  output = output_of(command) catch refusal {
    return io.report(2, "sliderule: {system.unquoted_line(refusal.message())}")
  }

  io.write_stdout(output) catch e { return io.report(1, "sliderule: {e}") }
  0
}

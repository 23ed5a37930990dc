// The sliderule command: reads the command line, and prints or saves what was asked for.
import cli
import io
import system
import ./circular
import ./constants { ConstantList, Known }
import ./drawings { Part }
import ./engraving { Style }
import ./guides
import ./listings
import ./refusals { Refusal }
import ./scales { Scale, ScaleList }
import ./sheets
import ./sizes { Extent, MinGap }
import ./straight
import ./svg

// Makes slide rules to print on card. All sizes are in millimeters.
data Options {
  out: cli.File?,     // save to this file, in place of printing
  gap: MinGap = 0.5,  // the least distance between two ticks
  // the constants to mark: pi, e, root2, radian, or your own, as in g=9.81
  constants: ConstantList = ConstantList { constants: [Known.pi.constant(), Known.e.constant()] },
  command: Command,
}

type Command =
  | straight(Straight)                // draw the parts of a straight rule, as SVG
  | circular(Circular)                // draw the parts of a circular rule, as SVG
  | scales                            // list the scales that a rule can carry
  | stretches(scale: Scale, Listing)  // list the stretches of a straight scale, with their steps
  | ticks(scale: Scale, Listing)      // list the ticks of a straight scale, with their places

data Straight {
  length: Extent = 250,  // the length of the scales
  top: ScaleList = ScaleList { scales: [:k, :a] },  // the fixed scales above the slide
  slide: ScaleList = ScaleList { scales: [:b, :s, :ci, :c] },  // the sliding scales
  bottom: ScaleList = ScaleList { scales: [:d, :l] },  // the fixed scales below the slide
  part: List<Text>,  // draw only this part: body, slide, cursor, straps or guide
}
  where not slide.scales.is_empty(), "--slide needs a scale",
    not (top.scales.is_empty() and bottom.scales.is_empty()), "--top or --bottom needs a scale"

data Circular {
  diameter: Extent = 140,  // the diameter of the base
  base: ScaleList = ScaleList { scales: [:l, :a, :d] },  // the fixed scales, from the outside in
  dial: ScaleList = ScaleList { scales: [:c, :ci, :s] },  // the turning scales, from the outside in
  part: List<Text>,  // draw only this part: base, dial, cursor or guide
}
  where not base.scales.is_empty(), "--base needs a scale",
    not dial.scales.is_empty(), "--dial needs a scale"

data Listing {
  length: Extent = 250,  // the length of the scale
}

Options is cli.Cli {
  out as "-o --out FILE",
  gap as "-g --gap MM",
  constants as "-c --constants LIST",
  command as "COMMAND"
}

Straight is cli.Cli {
  length as "-l --length MM",
  top as "--top SCALES",
  slide as "--slide SCALES",
  bottom as "--bottom SCALES",
  part as "-p --part NAME"
}

Circular is cli.Cli {
  diameter as "-d --diameter MM",
  base as "--base SCALES",
  dial as "--dial SCALES",
  part as "-p --part NAME"
}

Listing is cli.Cli { length as "-l --length MM" }

fn Straight.rule(self, style: Style) -> straight.Rule {
  straight.Rule {
    length: @length,
    style,
    top: @top.scales,
    slide: @slide.scales,
    bottom: @bottom.scales,
  }
}

fn Circular.rule(self, style: Style) -> circular.Rule {
  circular.Rule { diameter: @diameter, style, base: @base.scales, dial: @dial.scales }
}

// What to print or save, and what to tell the user about it.
data Output { text: Text, warnings: List<Text> = [] }

// Draws the parts that are named, or all of them if none is.
fn picture_of(all_parts: [Part], names: [Text]) -> Output {
  known = all_parts.map(part => part.name)
  if names.any(name => not known.has(name)) { fail Refusal.unknown_part(known) }
  var parts = all_parts.filter(part => names.is_empty() or names.has(part.name))
  guides.add_bar(edit parts)
  Output {
    text: svg.of_sheet(sheets.arrange(parts)),
    warnings: parts.flat_map(part => part.omissions),
  }
}

fn output_of(given: Options) -> Output {
  style = Style { min_gap: given.gap, constants: given.constants.to_mark() }
  match given.command {
    :straight(options) => picture_of(options.rule(style).parts(), options.part)
    :circular(options) => picture_of(options.rule(style).parts(), options.part)
    :scales => Output { text: listings.of_scales() }
    :stretches(scale, listing) => Output {
      text: listings.of_stretches(scale, listing.length, style.min_gap),
    }
    :ticks(scale, listing) => Output {
      text: listings.of_ticks(scale, listing.length, style.min_gap),
    }
  }
}

fn main() -> u8 {
  options = cli.read<Options>("sliderule") catch e { return cli.report(e) }
  output = output_of(options) catch refusal {
    return io.report(2, "sliderule: {system.unquoted_line(refusal.message())}")
  }

  for warning in output.warnings { Log.line("sliderule: {system.unquoted_line(warning)}") }
  io.save_or_print(options.out?.path(), add => add(output.text)) catch e {
    return io.report(1, "sliderule: {e}")
  }

  0
}

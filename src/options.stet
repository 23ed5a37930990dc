// The command line. The comments on its types, fields and cases are what --help prints.
import cli
import ./circular
import ./constants { ConstantList, Known }
import ./engraving { Style }
import ./enlargements { Enlargement }
import ./pages { Copies }
import ./papers { Paper }
import ./rules { Rule }
import ./scales { Scale, ScaleList }
import ./sizes { Extent, MinGap, max_extent }
import ./straight

// Makes slide rules to print on card. All sizes are in millimeters.
pub data Options {
  out: cli.File?,     // save to this file, in place of printing
  gap: MinGap = 0.5,  // the least distance between two ticks
  // the constants to mark: pi, e, root2, radian, or your own, as in g=9.81
  constants: ConstantList = ConstantList { constants: [Known.pi.constant(), Known.e.constant()] },
  command: Command,
}

pub type Command =
  | straight(Straight)                // draw the parts of a straight rule, as SVG
  | circular(Circular)                // draw the parts of a circular rule, as SVG
  | scales                            // list the scales that a rule can carry
  | stretches(scale: Scale, Listing)  // list the stretches of a straight scale, with their steps
  | ticks(scale: Scale, Listing)      // list the ticks of a straight scale, with their places

pub data Straight {
  length: Extent = 250,  // the length of the scales
  top: ScaleList = ScaleList { scales: [:k, :a] },  // the fixed scales above the slide
  slide: ScaleList = ScaleList { scales: [:b, :s, :ci, :c] },  // the sliding scales
  bottom: ScaleList = ScaleList { scales: [:d, :l] },  // the fixed scales below the slide
  enlarge: Enlargement = 1,  // draw the parts this many times as large, from 1 to 10
  part: List<Text>,  // draw only this part: body, slide, cursor, straps or guide
  paper: Paper?,  // save pages for this paper: a4, a3, letter, legal, or as in 210x297
  copies: Copies?,  // how many rules to put on the pages, from 1 (the default) to 200
}
  where not slide.scales.is_empty(), "--slide needs a scale",
    not (top.scales.is_empty() and bottom.scales.is_empty()), "--top or --bottom needs a scale",
    length * enlarge <= max_extent, "--enlarge takes the length over 10000 mm"

pub data Circular {
  diameter: Extent = 140,  // the diameter of the base
  base: ScaleList = ScaleList { scales: [:l, :a, :d] },  // the fixed scales, from the outside in
  dial: ScaleList = ScaleList { scales: [:c, :ci, :s] },  // the turning scales, from the outside in
  enlarge: Enlargement = 1,  // draw the parts this many times as large, from 1 to 10
  part: List<Text>,  // draw only this part: base, dial, cursor or guide
  paper: Paper?,  // save pages for this paper: a4, a3, letter, legal, or as in 210x297
  copies: Copies?,  // how many rules to put on the pages, from 1 (the default) to 200
}
  where not base.scales.is_empty(), "--base needs a scale",
    not dial.scales.is_empty(), "--dial needs a scale",
    diameter * enlarge <= max_extent, "--enlarge takes the diameter over 10000 mm"

pub data Listing {
  length: Extent = 250,  // the length of the scale
}

pub Options is cli.Cli {
  out as "-o --out FILE",
  gap as "-g --gap MM",
  constants as "-c --constants LIST",
  command as "COMMAND"
}

pub Straight is cli.Cli {
  length as "-l --length MM",
  top as "--top SCALES",
  slide as "--slide SCALES",
  bottom as "--bottom SCALES",
  enlarge as "--enlarge N",
  part as "-p --part NAME",
  paper as "--paper SIZE",
  copies as "--copies N"
}

pub Circular is cli.Cli {
  diameter as "-d --diameter MM",
  base as "--base SCALES",
  dial as "--dial SCALES",
  enlarge as "--enlarge N",
  part as "-p --part NAME",
  paper as "--paper SIZE",
  copies as "--copies N"
}

pub Listing is cli.Cli { length as "-l --length MM" }

// What `straight` or `circular` asks for. If no part is named, all are chosen.
pub data Request { rule: Rule, part_names: List<Text>, paper: Paper?, copies: Copies? }

pub fn Straight.request(self, style: Style) -> Request {
  rule = straight.Rule {
    length: @length,
    style,
    top: @top.scales,
    slide: @slide.scales,
    bottom: @bottom.scales,
    enlargement: @enlarge,
  }

  Request { rule: :straight(rule), part_names: @part, paper: @paper, copies: @copies }
}

pub fn Circular.request(self, style: Style) -> Request {
  rule = circular.Rule {
    diameter: @diameter,
    style,
    base: @base.scales,
    dial: @dial.scales,
    enlargement: @enlarge,
  }

  Request { rule: :circular(rule), part_names: @part, paper: @paper, copies: @copies }
}

import cli
import io
import system
import ./input
import ./planner
import ./problem { Micrograms, PackingLine }
import ./quantity { Quantity, Rounding }
import ./report
import ./sheet { Mistake }

type DesignCount = Int where it >= 1
type SwapCount = Int where it >= 0
type EffortFactor = Int where 1 <= it <= 1000

// Designs a few standard food boxes from warehouse stock. FOLDER holds requirements.csv,
// equivalents.csv, inventory.csv and households.csv.
data Options {
  folder: cli.File,
  boxes: DesignCount,        // how many different boxes the packing line can handle
  limit: Text,               // the lifting limit, such as 40lb, which every box stays under
  empty_box: Text = "0lb",   // the weight of an empty box
  swaps: SwapCount = 0,      // the most swaps that each design may have
  extra: Text?,              // an item to add to every box that can take one, from what's left
  effort: EffortFactor = 1,  // search N times as long
}

Options is cli.Cli {
  folder as "FOLDER",
  limit as "--limit WEIGHT",
  empty_box as "--empty-box WEIGHT",
  extra as "--extra ITEM"
}

fn read_weight(option: Str, text: Str, rounding: Rounding) -> (Quantity, Micrograms) {
  if Quantity.read(text) is some(weight) and weight.micrograms(rounding) is some(micrograms) {
    return (weight, micrograms)
  }

  fail Mistake { message: "{option} should be a weight in oz, lb, g or kg, as in 40lb" }
}

fn read_files(folder: Path) -> input.Files {
  input.Files {
    requirements: io.read_text("{folder}/requirements.csv"),
    equivalents: io.read_text("{folder}/equivalents.csv"),
    inventory: io.read_text("{folder}/inventory.csv"),
    households: io.read_text("{folder}/households.csv"),
  }
}

// Returns the lifting limit as it was written, too.
fn read_packing_line(options: Options) -> (PackingLine, Quantity) {
  // Rounding never makes a box seem lighter, or the limit higher.
  claim if succeeds {
    result.0.max_designs == options.boxes
      and result.0.max_swaps == options.swaps
      and Quantity.read(options.limit) is some(limit)
      and limit.weighs(result.0.lifting_limit, :down)
      and Quantity.read(options.empty_box) is some(empty_box)
      and empty_box.weighs(result.0.empty_box, :up)
  }

  (limit, lifting_limit) = read_weight("--limit", options.limit, :down)
  (_, empty_box) = read_weight("--empty-box", options.empty_box, :up)
  if lifting_limit <= empty_box {
    fail Mistake { message: "--limit leaves no weight for food" }
  }

  (
    PackingLine { max_designs: options.boxes, max_swaps: options.swaps, lifting_limit, empty_box },
    limit,
  )
}

fn read_extra(month: input.Input, name: Str) -> Size {
  month.find_item(name)
    else fail Mistake { message: "--extra should be an item in inventory.csv, but is \"{name}\"" }
}

fn run(options: Options) -> Text {
  (line, limit) = read_packing_line(options)
  month = input.read_input(read_files(options.folder.path()), line)
  extra_item = options.extra.map(name => read_extra(month, name))
  outcome = planner.make_plans(month.problem, planner.search_limits(options.effort))
  report.report(outcome, limit, extra_item) + report.spelling_warning(month.unmatched_labels())
}

fn main() -> u8 {
  options = cli.read<Options>("foodbox", reject_repeats: true) catch e { return cli.report(e) }
  text = run(options) catch e {
    return match e {
      Mistake(mistake) => io.report(2, "foodbox: {system.unquoted_line(mistake.message)}")
      io.Error(problem) => io.report(2, "foodbox: {problem}")
    }
  }

  io.with_stdout(add => add(text)) catch e {
    return io.report(3, "foodbox: the output is incomplete: {e}")
  }

  0
}

// Writes a plan out for the staff.
import unicode { format_table }
import ./extra { Extra }
import ./floor { has_no_box }
import ./input { UnmatchedLabel }
import ./lift
import ./plan { Design, Plan, Slot }
import ./planner { Outcome }
import ./problem { Problem }
import ./quantity { Quantity }
import ./remedy { Remedy }

fn households(count: Int) -> Text {
  if count == 1 { "1 household" } else { "{count.with_commas()} households" }
}

fn number_of(amount: Quantity) -> F64 { F64(amount.number.units) / 10_000.0 }

// Shows two decimals, or four if two would make the box seem to break a rule.
fn rounded(number: F64, unit: Str, keeps_the_rule: fn(F64) -> Bool) -> Text {
  is_enough = number.to_fixed(2).to_float() is some(short) and keeps_the_rule(short)
  "{number.to_fixed(if is_enough { 2 } else { 4 }).without_trailing_zeros()} {unit}"
}

fn amount_provided(minimum: Quantity, share: F64) -> Text {
  least = number_of(minimum)
  rounded(least * share, minimum.unit, shown => shown >= least)
}

// `load` is a fraction of the limit.
fn box_weight(limit: Quantity, load: F64) -> Text {
  too_heavy = number_of(limit)
  rounded(min(too_heavy * load, too_heavy - 0.0001), limit.unit, shown => shown < too_heavy)
}

fn indented(rows: [List<Text>], alignments: [unicode.Align]) -> Text {
  format_table(rows, alignments).lines().map(line => "  {line}\n").join("")
}

// The first row has the headings.
fn drop_column(edit rows: [List<Text>], heading: Str) {
  column = rows[0].find_where(cell => cell == heading) else panic("the table has this column")
  for edit row in rows { row.remove(column) }
}

fn summary(made: Plan) -> Text {
  var rows: List<List<Text>> = [["Diet", "Households", "Served", "Short"]]
  for index, diet in made.problem.diets {
    served = plan.households_of_diet(plan.packed(made.designs), index)
    counts = [diet.households, served, diet.households - served]
    rows.push([diet.name] + counts.map(count => count.with_commas()))
  }

  "This plan serves {made.served().with_commas()} of {households(made.problem.households())}.\n\n"
    + indented(rows, [:left, :right, :right, :right])
}

fn recipients(given: Problem, design: Design) -> Text {
  var groups = List<Text>()
  for diet, count in design.households {
    if count > 0 {
      groups.push("{count.with_commas()} for {given.diets[diet].name}")
    }
  }

  groups.join(", ")
}

// Returns a category's slots in inventory order, with each entry as a slot of one choice.
fn slots_in(design: Design, category: Size) -> List<Slot> {
  var slots = design.slots_of(category)
  for edit slot in slots { slot.choices.sort_by(choice => choice.item) }
  slots.sorted_by(slot => slot.choices[0].item)
}

fn least_share(given: Problem, slot: Slot) -> F64 {
  shares = slot.choices.map(choice => {
    F64(choice.packages) * given.items[choice.item].worth[slot.category].share
  })

  shares.min_by(share => share) else panic("a slot has choices")
}

fn contents(given: Problem, design: Design) -> Text {
  var rows: List<List<Text>> = [
    ["Category", "Packages", "Item", "Size", "Boxes", "Provides", "Minimum"],
  ]
  for index, category in given.categories {
    slots = slots_in(design, index)
    share = slots.sum(slot => least_share(given, slot))
    first_row = rows.size
    for slot in slots {
      for position, choice in slot.choices {
        item = given.items[choice.item]
        packages = "{if position == 0 { "" } else { "or " }}{choice.packages.with_commas()}"
        rows.push(["", packages, item.name, "{item.size}", choice.boxes.with_commas()])
      }
    }

    rows[first_row][0] = category.name
    rows[first_row].append([amount_provided(category.minimum, share), "{category.minimum}"])
  }

  if design.swaps() == 0 { drop_column(edit rows, "Boxes") }
  indented(rows, [:left, :right, :left, :right, :right, :right, :right])
}

fn boxes(made: Plan, title: Str, limit: Quantity, extra: Extra?) -> Text {
  var text = ""
  for index, design in plan.packed(made.designs) {
    var weight = design.weight(made.problem), is_uniform = design.swaps() == 0, extra_line = ""
    if extra is some(added) and added.boxes[index] > 0 {
      item = made.problem.items[added.item]
      count = added.boxes[index]
      weight += item.weight
      is_uniform = is_uniform and count == design.count()
      extra_line = "  Extra: 1 {item.name} ({item.size}) in {count.with_commas()} of these boxes.\n"
    }

    load = F64(weight) / F64(made.problem.line.lifting_limit)
    text += "\n{title} {index + 1}: pack {design.count().with_commas()} "
    weighs = if is_uniform { "weighs" } else { "weighs at most" }
    text += "({recipients(made.problem, design)}). Each {weighs} {box_weight(limit, load)}.\n"
    text += contents(made.problem, design) + extra_line
  }

  text
}

fn reserves(made: Plan, title: Str) -> Text {
  var text = ""
  for design in made.designs.filter(design => not design.is_packed) {
    text += "\n{title}: the line has no room for this box, but its food is set aside "
    text += "({recipients(made.problem, design)}).\n"
    text += contents(made.problem, design)
  }

  text
}

fn extras_of(extra: Extra?, item: Size) -> Int {
  if extra is some(added) and added.item == item { added.packages() } else { 0 }
}

// `given` has the stock before any purchase. A lot that it doesn't have is one to buy.
fn pull_list(given: Problem, made: Plan, title: Str, extra: Extra?) -> Text {
  packed = plan.packed(made.designs)
  var rows: List<List<Text>> = [["Item", "Received", "Pull", "Reserve", "Left"]]
  for index, item in made.problem.items {
    in_boxes = plan.packages_used(packed, index)
    reserved = plan.packages_used(made.designs, index) - in_boxes
    for at, split in item.split_lots(in_boxes + extras_of(extra, index), reserved) {
      if item.lots[at].packages == 0 { continue }
      received = if given.items[index].lots.get(at) is some(lot) {
        "{lot.received}"
      } else {
        "to buy"
      }

      counts = [split.pull, split.reserve, split.left].map(count => count.with_commas())
      rows.push([item.name, received] + counts)
    }
  }

  if packed.size == made.designs.size { drop_column(edit rows, "Reserve") }
  "\n{title}:\n" + indented(rows, [:left, :left, :right, :right, :right])
}

fn unapproved(given: Problem, extra: Extra?, extra_after_buying: Extra?) -> Text {
  var names = ""
  for index, item in given.items {
    is_given_out = extras_of(extra, index) > 0 or extras_of(extra_after_buying, index) > 0
    if not is_given_out and item.worth.all(worth => worth.parts == 0) { names += "  {item.name}\n" }
  }

  if names.is_empty() { return "" }
  "\nThese weren't used, because equivalents.csv doesn't list their food:\n{names}"
}

fn purchases(found: Remedy, limit: Quantity, extra: Extra?) -> Text {
  given = found.plan.problem
  var rows: List<List<Text>> = [["Packages", "Item", "Size"]]
  for index, item in given.items {
    count = found.purchases[index]
    if count > 0 { rows.push([count.with_commas(), item.name, "{item.size}"]) }
  }

  served = found.plan.served()
  goal = if served == given.households() {
    "close the shortfall"
  } else {
    "serve {served.with_commas()} of {households(given.households())}"
  }

  "\nTo {goal}, buy:\n"
    + indented(rows, [:right, :left, :right])
    + "\nWith those purchases, pack these boxes in place of the ones above.\n"
    + boxes(found.plan, "New box", limit, extra)
    + reserves(found.plan, "After buying")
}

const no_box = "no box was found that suits them and stays under the lifting limit."

// Says why buying the listed items wouldn't serve all of a diet's households.
fn obstacle(given: Problem, diet: Size) -> Text {
  claim if result == no_box { has_no_box(given, diet) }

  var missing = List<Text>()
  for index, category in given.categories {
    if not given.items.any(item => item.suits[diet] and item.worth[index].parts > 0) {
      missing.push(category.name)
    }
  }

  if not missing.is_empty() {
    return "no item that suits them counts toward {missing.join(", ")}. List one in inventory.csv, "
      + "even with 0 packages."
  }

  match lift.box_for_diet(given, diet) {
    :impossible(_) => no_box
    :undecided => "there may be a box for them, but there were too many mixes of sizes to try."
    :box(_) => "no way was found to fit them in. Raise --boxes, or list items that suit more diets."
  }
}

fn obstacles(fullest: Plan) -> Text {
  var lines = ""
  for index, diet in fullest.problem.diets {
    short = diet.households - plan.households_of_diet(plan.packed(fullest.designs), index)
    if short == 0 { continue }
    lines += "  {diet.name} ({households(short)}): {obstacle(fullest.problem, index)}\n"
  }

  if lines.is_empty() { "" } else { "\nBuying the listed items won't serve these:\n{lines}" }
}

// `limit` is the lifting limit as it was given. Weights are shown in its unit.
pub fn report(outcome: Outcome, limit: Quantity, extra_item: Size?) -> Text {
  made = outcome.plan
  extra = extra_item.map(item => Extra(made, item))
  new_extra = if extra_item is some(item) {
    outcome.remedy.map(found => Extra(found.plan, item))
  } else {
    none
  }

  shortfall = if outcome.remedy is some(found) {
    purchases(found, limit, new_extra)
      + pull_list(
        made.problem,
        found.plan,
        "Packages to pull from each lot after buying",
        new_extra,
      )
      + obstacles(found.plan)
  } else {
    obstacles(made)
  }

  summary(made)
    + boxes(made, "Box", limit, extra)
    + reserves(made, "Reserved")
    + pull_list(made.problem, made, "Packages to pull from each lot", extra)
    + unapproved(made.problem, extra, new_extra)
    + shortfall
}

// This follows the rest of the report.
pub fn spelling_warning(labels: [UnmatchedLabel]) -> Text {
  if labels.is_empty() { return "" }
  "\nThese labels in inventory.csv match no diet in households.csv, so check their spelling:\n"
    + labels.map(found => "  {found.label} (first on {found.first_item})\n").join("")
}

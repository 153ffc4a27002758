// Turns the four files that staff supply into a Problem.
import printf
import text_search
import unicode { name_key }
import ./problem { Category, Count, Diet, Item, Lot, PackingLine, Problem, Worth, max_parts }
import ./quantity { Quantity, Ratio }
import ./sheet { Mistake, Row }

pub data Files { requirements: Text, equivalents: Text, inventory: Text, households: Text }

// With this, a box's packages times its count fits in an Int.
const max_packages_per_minimum = 1_000_000

fn printable_name(row: Row, column: Str) -> Text { printf.replace_control_chars(row.name(column)) }

// The parts are filled in later, since they depend on the stock.
fn read_categories(text: Str) -> List<Category> {
  var categories = List<Category>(), seen = Set<Text>()
  for row in sheet.rows("requirements.csv", text, ["category", "minimum"]) {
    name = printable_name(row, "category")
    if not seen.add(name_key(name)) { fail row.mistake("{name} is listed twice") }
    categories.push(Category { name, minimum: row.quantity("minimum"), parts: 0 })
  }

  if categories.is_empty() {
    fail Mistake { message: "requirements.csv: no category is listed" }
  }

  categories
}

// A diet as households.csv gives it. An item needs all of these labels in order to suit it.
type Group { name: Text, households: Count, restrictions: Set<Text> }

fn read_groups(text: Str) -> List<Group> {
  var groups = List<Group>()
  for row in sheet.rows("households.csv", text, ["diet", "households"]) {
    name = printable_name(row, "diet")
    var labels = row.labels("diet")
    if labels.is_empty() { fail row.wrong("diet", "general or a list of restrictions") }
    labels.retain(label => label != "general")
    if groups.any(other => other.restrictions == labels) {
      fail row.mistake("{name} is listed twice")
    }

    groups.push(Group { name, households: row.count("households"), restrictions: labels })
  }

  groups
}

// This amount of a food counts as that amount of a category.
type Equivalent { category: Size, amount: Quantity, counts_as: Quantity }

fn read_equivalents(text: Str, categories: [Category]) -> Map<Text, List<Equivalent>> {
  var by_food = Map<Text, List<Equivalent>>()
  for row in sheet.rows("equivalents.csv", text, ["food", "category", "amount", "counts_as"]) {
    key = name_key(printable_name(row, "category"))
    category = categories.find_where(listed => name_key(listed.name) == key)
      else fail row.wrong("category", "one from requirements.csv")
    minimum = categories[category].minimum
    counts_as = row.quantity("counts_as")
    if counts_as.per(minimum) is none {
      fail row.wrong("counts_as", "in a unit that converts to {minimum.unit}")
    }

    edit equivalents = by_food.get_or_insert(name_key(row.name("food")), [])
    if equivalents.any(other => other.category == category) {
      fail row.mistake("{row.name("food")} is listed twice for {categories[category].name}")
    }

    equivalents.push(Equivalent { category, amount: row.quantity("amount"), counts_as })
  }

  by_food
}

// An item as the inventory gives it. The rows that share its name differ only in their lots.
type Listing {
  first_row: Row,
  food: Text,
  size: Quantity,
  weight: Quantity,
  labels: Set<Text>,
  lots: List<Lot> = [],
}

fn read_listing(row: Row) -> Listing {
  size = row.quantity("size")
  weight = row.quantity("weight")
  total = weight.micrograms(:up) else fail row.wrong("weight", "in oz, lb, g or kg")
  if size.micrograms(:up) is some(contents) and total < contents {
    fail row.wrong("weight", "at least the package's size")
  }

  food = name_key(row.name("food"))
  Listing { first_row: row, food, size, weight, labels: row.labels("suits") }
}

fn Listing.is_same_product(self, other: Listing) -> Bool {
  @food == other.food
    and @size.is_same_as(other.size)
    and @weight.micrograms(:up) == other.weight.micrograms(:up)
    and @labels == other.labels
}

fn read_listings(text: Str) -> List<Listing> {
  columns: [Str] = ["item", "food", "size", "weight", "suits", "packages", "received"]
  var by_name = Map<Text, Listing>()
  for row in sheet.rows("inventory.csv", text, columns) {
    listed = read_listing(row)
    edit listing = by_name.get_or_insert(name_key(row.name("item")), listed)
    if not listing.is_same_product(listed) {
      line = listing.first_row.line
      fail row.mistake("{row.name("item")} has another food, size, weight or suits on line {line}")
    }

    packages = row.count("packages")
    if packages > 0 {
      listing.lots.push(Lot { received: row.date("received"), packages })
    }
  }

  by_name.values()
}

// What the four files say, in the staff's own units and labels.
type Records {
  categories: List<Category>,
  equivalents: Map<Text, List<Equivalent>>,  // By food.
  groups: List<Group>,
  listings: List<Listing>,
}

// What a Problem has to say, for the rules in plan.stet to mean what NOTES.md does.

// A package meets size / amount * counts_as / minimum of a category, if its food is approved for
// it. That's rounded down to whole parts, and stops at the whole minimum.
spec fn is_worth(records: Records, listing: Listing, at: Int, parts: Int) -> Bool {
  category = records.categories.get(at) else return false
  listed = records.equivalents.get(listing.food) else return parts == 0
  equivalent = listed.first_where(other => other.category == at) else return parts == 0
  top = listing.size.exact() * equivalent.counts_as.exact()
  bottom = equivalent.amount.exact() * category.minimum.exact()
  listing.size.converts_to(equivalent.amount)
    and equivalent.counts_as.converts_to(category.minimum)
    and is_in_parts(top, bottom, parts, category.parts)
}

spec fn is_in_parts(top: Int, bottom: Int, parts: Int, whole: Int) -> Bool {
  parts * bottom <= top * whole and (parts == whole or top * whole < (parts + 1) * bottom)
}

spec fn is_as_listed(records: Records, listing: Listing, item: Item) -> Bool {
  listing.weight.weighs(item.weight, :up)
    and is_permutation(item.lots, listing.lots)
    and item.worth.size == records.categories.size
    and (every at in 0..item.worth.size { is_worth(records, listing, at, item.worth[at].parts) })
    and item.suits.size == records.groups.size
    and every diet in 0..item.suits.size {
      item.suits[diet]
        == every label in records.groups[diet].restrictions { listing.labels.has(label) }
    }
}

spec fn is_as_recorded(records: Records, given: Problem) -> Bool {
  given.categories == records.categories
    and given.diets.size == records.groups.size
    and (every at in 0..given.diets.size {
      given.diets[at].households == records.groups[at].households
        and given.diets[at].is_restricted == (records.groups[at].restrictions.size > 0)
    })
    and given.items.size == records.listings.size
    and every at in 0..given.items.size {
      is_as_listed(records, records.listings[at], given.items[at])
    }
}

// Returns the share of a category's minimum that one package meets.
fn package_share(listing: Listing, equivalent: Equivalent, category: Category) -> Ratio {
  claim if succeeds {
    listing.size.converts_to(equivalent.amount)
      and equivalent.counts_as.converts_to(category.minimum)
      and result.is_exactly(
        listing.size.exact() * equivalent.counts_as.exact(),
        equivalent.amount.exact() * category.minimum.exact(),
      )
  }

  row = listing.first_row
  amounts = listing.size.per(equivalent.amount)
    else fail row.wrong("size", "in a unit that converts to {equivalent.amount.unit}")
  each_amount = equivalent.counts_as.per(category.minimum) else panic("its row was checked")
  share = amounts.times(each_amount)
  if share.of_whole(max_packages_per_minimum, :down) == 0 {
    fail row.mistake(
      "a box would need over a million of these for its {category.name}, so check the units"
    )
  }

  share
}

// Chooses a number of parts that makes each share whole. If they can't all be, the simplest are,
// and the rest lose less than a part each when they're rounded down.
fn common_parts(shares: [Ratio]) -> problem.Parts {
  claim result > 0

  var parts = 1
  for denominator in shares.filter_map(share => share.denominator()).sorted() {
    factor = denominator / denominator.gcd(parts)
    if factor <= max_parts / parts { parts *= factor }
  }

  max_parts / parts * parts
}

fn read_records(files: Files) -> Records {
  // With no parts, an empty box would meet the minimum.
  claim if succeeds {
    every category in result.categories { category.parts > 0 }
  }

  var categories = read_categories(files.requirements)
  equivalents = read_equivalents(files.equivalents, categories)
  groups = read_groups(files.households)
  listings = read_listings(files.inventory)

  var shares = List<List<Ratio>>.filled(categories.size, [])
  for listing in listings {
    for equivalent in equivalents.get(listing.food) else [] {
      at = equivalent.category
      shares[at].push(package_share(listing, equivalent, categories[at]))
    }
  }

  for at, edit category in categories { category.parts = common_parts(shares[at]) }
  Records { categories, equivalents, groups, listings }
}

fn in_parts(share: Ratio, whole: problem.Parts) -> problem.Parts {
  claim is_in_parts(share.top.value(), share.bottom.value(), result, whole)

  if share.of_whole(whole, :down) is some(parts) and parts < whole { parts } else { whole }
}

proof fn equal_fractions_round_alike(
  a: Int,
  b: Int,
  top: Int,
  bottom: Int,
  parts: Int,
  whole: Int,
) {
  require b > 0, bottom > 0, a * bottom == top * b, is_in_parts(a, b, parts, whole)
  claim is_in_parts(top, bottom, parts, whole)
}

fn Records.worth(self, listing: Listing, at: Size) -> Worth {
  require at < @categories.size
  claim if succeeds { is_worth(self, listing, at, result.parts) }

  listed = @equivalents.get(listing.food) else return Worth {}
  equivalent = listed.first_where(other => other.category == at) else return Worth {}
  share = package_share(listing, equivalent, @categories[at])
  parts = in_parts(share, @categories[at].parts)
  proof equal_fractions_round_alike(
    share.top.value(),
    share.bottom.value(),
    listing.size.exact() * equivalent.counts_as.exact(),
    equivalent.amount.exact() * @categories[at].minimum.exact(),
    parts,
    @categories[at].parts,
  )
  Worth { parts, share: share.to_float() }
}

fn Records.item(self, listing: Listing) -> Item {
  claim if succeeds { is_as_listed(self, listing, result) }

  var worth = List<Worth>()
  for at in 0..@categories.size { worth.push(@worth(listing, at)) }
  Item {
    name: printable_name(listing.first_row, "item"),
    food: @listings.find_where(other => other.food == listing.food) else panic("it's in the list"),
    size: listing.size,
    weight: listing.weight.micrograms(:up) else panic("its row was checked"),
    lots: listing.lots.sorted_by(lot => lot.received),
    worth,
    suits: @groups.map(group => listing.labels.has_all(group.restrictions)),
  }
}

fn Records.problem(self, line: PackingLine) -> Problem {
  claim if succeeds { is_as_recorded(self, result) and result.line == line }

  var items = List<Item>()
  for listing in @listings { items.push(@item(listing)) }
  diets = @groups.map(group => {
    Diet {
      name: group.name,
      households: group.households,
      is_restricted: not group.restrictions.is_empty(),
    }
  })

  Problem { categories: @categories, diets, items, line }
}

// The Problem, and the records that it was made from, which still have the staff's own spelling.
pub type Input { pub readonly problem: Problem, records: Records }

pub fn read_input(files: Files, line: PackingLine) -> Input {
  claim if succeeds {
    is_as_recorded(read_records(files), result.problem) and result.problem.line == line
  }

  records = read_records(files)
  Input { problem: records.problem(line), records }
}

// Returns an item's position in the Problem. It goes by the inventory's own spelling, since an
// Item's name has been made safe to print.
pub fn Input.find_item(self, name: Str) -> Size? {
  key = name_key(name)
  @records.listings.find_where(listing => name_key(listing.first_row.text("item")) == key)
}

// Both names are safe to print.
pub data UnmatchedLabel { label: Text, first_item: Text }

// Returns the labels in `suits` that are no diet's restriction, in alphabetical order.
pub fn Input.unmatched_labels(self) -> List<UnmatchedLabel> {
  groups = @records.groups
  var first_items = Map<Text, Text>()
  for listing in @records.listings {
    for label in listing.labels {
      if label == "general" or groups.any(group => group.restrictions.has(label)) { continue }
      if not first_items.has(label) {
        first_items[label] = printable_name(listing.first_row, "item")
      }
    }
  }

  first_items
    .map((label, first_item) => UnmatchedLabel {
      label: printf.replace_control_chars(label),
      first_item,
    })
    .sorted_by(found => (text_search.fold(found.label), copy found.label))
}

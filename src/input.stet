// Turns the four files that staff supply into a Problem.
import printf
import unicode { name_key }
import ./problem { Category, Diet, Item, Lot, Micrograms, PackingLine, Problem, Worth, max_parts }
import ./quantity { Quantity, Ratio }
import ./sheet { Mistake, Row }

pub data Files { requirements: Text, equivalents: Text, inventory: Text, households: Text }

// With this, a box's packages times its count fits in an Int.
const max_packages_per_minimum = 1_000_000

fn printable_name(row: Row, column: Str) -> Text { printf.replace_control_chars(row.name(column)) }

// The parts are filled in later, since they depend on the stock.
fn read_categories(text: Str) -> List<Category> {
  var categories = List<Category>(), seen = Set<Text>()
  for row in sheet.rows("requirements.csv", text, ["category", "minimum"]) {
    name = printable_name(row, "category")
    if not seen.add(name_key(name)) { fail row.mistake("{name} is listed twice") }
    categories.push(Category { name, minimum: row.quantity("minimum"), parts: 0 })
  }

  if categories.is_empty() {
    fail Mistake { message: "requirements.csv: no category is listed" }
  }

  categories
}

// Returns each diet, with the labels that an item needs in order to suit it.
fn read_diets(text: Str) -> List<(Diet, Set<Text>)> {
  var diets = List<(Diet, Set<Text>)>()
  for row in sheet.rows("households.csv", text, ["diet", "households"]) {
    name = printable_name(row, "diet")
    var labels = row.labels("diet")
    if labels.is_empty() { fail row.wrong("diet", "general or a list of restrictions") }
    labels.retain(label => label != "general")
    if diets.any(((_, other)) => other == labels) { fail row.mistake("{name} is listed twice") }
    households = row.count("households")
    diets.push((Diet { name, households, is_restricted: not labels.is_empty() }, labels))
  }

  diets
}

// This amount of a food counts for this share of a category's minimum.
type Equivalent { category: Size, amount: Quantity, share: Ratio }

fn read_equivalents(text: Str, categories: [Category]) -> Map<Text, List<Equivalent>> {
  var by_food = Map<Text, List<Equivalent>>()
  for row in sheet.rows("equivalents.csv", text, ["food", "category", "amount", "counts_as"]) {
    key = name_key(printable_name(row, "category"))
    category = categories.find_where(listed => name_key(listed.name) == key)
      else fail row.wrong("category", "one from requirements.csv")
    minimum = categories[category].minimum
    share = row.quantity("counts_as").per(minimum)
      else fail row.wrong("counts_as", "in a unit that converts to {minimum.unit}")

    edit equivalents = by_food.get_or_insert(name_key(row.name("food")), [])
    if equivalents.any(other => other.category == category) {
      fail row.mistake("{row.name("food")} is listed twice for {categories[category].name}")
    }

    equivalents.push(Equivalent { category, amount: row.quantity("amount"), share })
  }

  by_food
}

// An item as the inventory gives it. The rows that share its name differ only in their lots.
type Listing { first_row: Row, size: Quantity, weight: Micrograms, lots: List<Lot> = [] }

fn read_listing(row: Row) -> Listing {
  size = row.quantity("size")
  weight =
    row.quantity("weight").micrograms(:up) else fail row.wrong("weight", "in oz, lb, g or kg")
  if size.micrograms(:up) is some(contents) and weight < contents {
    fail row.wrong("weight", "at least the package's size")
  }

  Listing { first_row: row, size, weight }
}

fn Listing.is_same_product(self, other: Listing) -> Bool {
  name_key(@first_row.text("food")) == name_key(other.first_row.text("food"))
    and @size.is_same_as(other.size)
    and @weight == other.weight
    and @first_row.labels("suits") == other.first_row.labels("suits")
}

fn read_listings(text: Str) -> List<Listing> {
  columns: [Str] = ["item", "food", "size", "weight", "suits", "packages", "received"]
  var by_name = Map<Text, Listing>()
  for row in sheet.rows("inventory.csv", text, columns) {
    listed = read_listing(row)
    edit listing = by_name.get_or_insert(name_key(row.name("item")), listed)
    if not listing.is_same_product(listed) {
      line = listing.first_row.line
      fail row.mistake("{row.name("item")} has another food, size, weight or suits on line {line}")
    }

    packages = row.count("packages")
    if packages > 0 {
      listing.lots.push(Lot { received: row.date("received"), packages })
    }
  }

  by_name.values()
}

// Returns the share of each category's minimum that one package meets, where it's approved.
fn package_shares(
  listing: Listing,
  equivalents: [Equivalent],
  categories: [Category],
) -> List<Ratio?> {
  row = listing.first_row
  var shares = List<Ratio?>.filled(categories.size, none)
  for equivalent in equivalents {
    amounts = listing.size.per(equivalent.amount)
      else fail row.wrong("size", "in a unit that converts to {equivalent.amount.unit}")
    share = amounts.times(equivalent.share)
    if share.of_whole(max_packages_per_minimum, :down) == 0 {
      name = categories[equivalent.category].name
      fail row.mistake(
        "a box would need over a million of these for its {name}, so check the units"
      )
    }

    shares[equivalent.category] = share
  }

  shares
}

// Chooses a number of parts that makes each share whole. If they can't all be, the simplest are,
// and the rest lose less than a part each when they're rounded down.
fn common_parts(shares: [Ratio]) -> problem.Parts {
  var parts = 1
  for denominator in shares.filter_map(share => share.denominator()).sorted() {
    factor = denominator / denominator.gcd(parts)
    if factor <= max_parts / parts { parts *= factor }
  }

  max_parts / parts * parts
}

fn worth(share: Ratio?, category: Category) -> Worth {
  ratio = share else return Worth {}
  parts = if ratio.of_whole(category.parts, :down) is some(n) and n < category.parts {
    n
  } else {
    category.parts
  }

  Worth { parts, share: ratio.to_float() }
}

pub fn read_problem(files: Files, line: PackingLine) -> Problem {
  var categories = read_categories(files.requirements)
  equivalents = read_equivalents(files.equivalents, categories)
  diets = read_diets(files.households)
  listings = read_listings(files.inventory)

  foods = listings.map(listing => name_key(listing.first_row.name("food")))
  var shares = List<List<Ratio?>>()
  for index, listing in listings {
    shares.push(package_shares(listing, equivalents.get(foods[index]) else [], categories))
  }

  for index, edit category in categories {
    category.parts = common_parts(shares.filter_map(of_item => of_item[index]))
  }

  var items = List<Item>()
  for index, listing in listings {
    labels = listing.first_row.labels("suits")
    items.push(Item {
      name: printable_name(listing.first_row, "item"),
      food: foods.find(foods[index]) else panic("it's in the list"),
      size: listing.size,
      weight: listing.weight,
      lots: listing.lots.sorted_by(lot => lot.received),
      worth: List.filled_by(categories.size, at => worth(shares[index][at], categories[at])),
      suits: diets.map(((_, needed)) => labels.has_all(needed)),
    })
  }

  Problem { categories, diets: diets.map(((diet, _)) => diet), items, line }
}

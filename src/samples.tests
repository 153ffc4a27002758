// Small warehouses for the tests.
import ./input
import ./plan { Choice, Design, Entry, Slot }
import ./problem { PackingLine, Problem }

// A box needs `minimum_oz` each of grains and protein. Each food counts ounce for ounce, and beans
// count toward either category.
pub fn warehouse(
  stock: [Str],
  households: Str,
  max_designs: Size,
  limit_oz: Size = 1000,
  max_swaps: Size = 0,
  minimum_oz: Size = 12,
) -> Problem {
  var equivalents = "food,category,amount,counts_as\n"
  for food in ["rice", "pasta", "oats", "beans"] { equivalents += "{food},grains,1 oz,1 oz\n" }
  for food in ["tuna", "beef", "tofu", "beans"] { equivalents += "{food},protein,1 oz,1 oz\n" }
  files = input.Files {
    requirements: "category,minimum\ngrains,{minimum_oz} oz\nprotein,{minimum_oz} oz\n",
    equivalents,
    inventory: "item,food,size,weight,suits,packages,received\n" + stock.join("\n"),
    households: "diet,households\n" + households.replace(" ", "\n"),
  }

  line = PackingLine { max_designs, max_swaps, lifting_limit: limit_oz * 28_349_523, empty_box: 0 }
  month = input.read_input(files, line) catch e { panic("{e.message}") }
  month.problem
}

// Each category has two short items, and the only design has a swap for each.
pub fn swapping_month(households: Str) -> Problem {
  stock = [lot("rice", 12, 5), lot("oats", 12, 5), lot("tuna", 12, 7), lot("tofu", 12, 2)]
  warehouse(stock, households, 1, max_swaps: 2)
}

// Returns a row of the inventory, for an item that's named as in "rice 6".
pub fn lot(
  food: Str,
  ounces: Int,
  packages: Int,
  suits: Str = "gf;veg",
  weight: Int? = none,
  received: Str = "2027-01-01",
) -> Text {
  "{food} {ounces},{food},{ounces} oz,{weight else ounces} oz,{suits},{packages},{received}"
}

// One package of grains and one of protein, given by their positions in the inventory.
pub fn box(
  take households: List<Size>,
  grains: Size,
  protein: Size,
  is_packed: Bool = true,
) -> Design {
  entries: List<Entry> = [
    Entry { item: grains, category: 0, packages: 1 },
    Entry { item: protein, category: 1, packages: 1 },
  ]
  Design { households, entries, is_packed }
}

// Each choice is one package of an item, given by its position, and the boxes that get it.
pub fn swapping_box(
  take households: List<Size>,
  grains: [(Size, Size)],
  protein: [(Size, Size)],
) -> Design {
  var design = Design { households, entries: [] }
  for category, listed in [grains, protein] {
    choices = listed.map(((item, boxes)) => Choice { item, packages: 1, boxes })
    if choices is [only] {
      design.entries.push(Entry { item: only.item, category, packages: 1 })
    } else {
      design.slots.push(Slot { category, choices })
    }
  }

  design
}

// Describes each design as in "[3, 0]: 2 rice 6, 1 tuna 12 in 2 or 1 tofu 12 in 1", in a fixed
// order.
pub fn describe(given: Problem, designs: [Design]) -> List<Text> {
  lines = designs.map(design => {
    var contents = design.entries.map(entry => {
      (entry.category, entry.item, "{entry.packages} {given.items[entry.item].name}")
    })

    for slot in design.slots {
      choices = slot.choices.sorted_by(choice => choice.item)
      texts = choices.map(one => "{one.packages} {given.items[one.item].name} in {one.boxes}")
      contents.push((slot.category, choices[0].item, texts.join(" or ")))
    }

    "{design.households}: {contents.sorted().map(((_, _, text)) => text).join(", ")}"
  })

  lines.sorted()
}

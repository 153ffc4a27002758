// A plan while it's being searched for. Its boxes may be too heavy, and it may overdraw the stock.
import random
import ./plan { Design, Entry, packages_in }
import ./portion { Offer, Pick, Portion, Request }
import ./problem { Problem }

// The search's random choices, and its work so far. It counts steps and not seconds, so that the
// same files give the same plan on any machine.
pub data Effort { rng: random.Rng = random.new(1), steps: Int = 0 }

pub fn Effort.shuffled(edit self, size: Size) -> List<Size> {
  var order = List<Size>.filled_by(size, index => index)
  @rng.shuffle(edit order)
  order
}

pub type Draft {
  pub readonly problem: read Problem,
  pub readonly designs: List<Design> = [],
  pub readonly left: List<Int>,  // The packages that no box uses, by item. Negative if overdrawn.
  approved: Frozen<List<List<Size>>>,  // The items that count toward each category.
}

pub fn Draft.new(given: Problem) -> Draft {
  items = List<Size>.filled_by(given.items.size, index => index)
  approved = List.filled_by(given.categories.size, category => {
    items.filter(item => given.items[item].worth[category].parts > 0)
  })

  Draft {
    problem: given,
    left: given.items.map(item => item.stock()),
    approved: Frozen.of(approved),
  }
}

pub fn Draft.of(given: Problem, take designs: List<Design>) -> Draft {
  var boxes = Draft.new(given)
  boxes.withhold(designs)
  boxes.designs = designs
  boxes
}

// Puts the food for these boxes out of the draft's reach.
pub fn Draft.withhold(edit self, others: [Design]) {
  for item, edit left in @left { left -= plan.packages_used(others, item) }
}

// Puts some packages of an item out of the draft's reach, or back if the number is negative.
pub fn Draft.withhold_packages(edit self, item: Size, packages: Int) { @left[item] -= packages }

// Returns how many of these packages, by item, no box uses.
pub fn Draft.spared(self, to_leave: [Int]) -> Int {
  var total = 0
  for item, packages in to_leave { total += min(@left[item], packages) }
  total
}

pub fn Draft.served(self) -> Int { plan.served(@designs) }

pub fn Draft.is_line_full(self) -> Bool {
  @designs.count(design => design.is_packed) >= @problem.line.max_designs
}

pub fn Draft.unserved(self, diet: Size) -> Int {
  @problem.diets[diet].households - plan.households_of_diet(@designs, diet)
}

// Adds a design with no food or households, and returns its position.
pub fn Draft.open(edit self) -> Size {
  @designs.push(Design { households: List.filled(@problem.diets.size, 0), entries: [] })
  @designs.size - 1
}

// Adds a design with the same food as another and no households, and returns its position.
pub fn Draft.duplicate(edit self, original: Size) -> Size {
  at = @open()
  @designs[at].entries = @designs[original].entries
  at
}

pub fn Draft.drop_unused(edit self) { @designs.retain(design => design.count() > 0) }

// Gives a design to more or fewer households, without changing what's in it.
pub fn Draft.adjust(edit self, at: Size, diet: Size, change: Int) {
  @designs[at].households[diet] += change
  for entry in @designs[at].entries { @left[entry.item] -= change * entry.packages }
}

// Takes a design off the line, and keeps the food of its restricted households.
pub fn Draft.reserve(edit self, at: Size) {
  for index, diet in @problem.diets {
    if not diet.is_restricted { @adjust(at, index, -@designs[at].households[index]) }
  }

  @designs[at].is_packed = false
}

pub fn Draft.clear_households(edit self, at: Size) {
  for diet in 0..@problem.diets.size { @adjust(at, diet, -@designs[at].households[diet]) }
}

// Returns how many more of a design the stock allows, as it is.
pub fn Draft.headroom(self, at: Size) -> Int {
  design = @designs[at]
  room = design.entries.map(entry => @left[entry.item] / packages_in(design.entries, entry.item))
  max(room.min() else 0, 0)
}

// Returns how many of the households in `reserved` could have a design, if each brings its food.
fn Draft.headroom_with(self, at: Size, reserved: Design) -> Int {
  design = @designs[at]
  var room = reserved.count()
  for entry in design.entries {
    missing = packages_in(design.entries, entry.item) - packages_in(reserved.entries, entry.item)
    if missing > 0 { room = min(room, @left[entry.item] / missing) }
  }

  room
}

// Takes up to `wanted` of a design's boxes from general households, and returns how many it took.
fn Draft.take_from_general(edit self, at: Size, wanted: Int) -> Int {
  var taken = 0
  for index, diet in @problem.diets {
    if diet.is_restricted { continue }
    count = min(@designs[at].households[index], wanted - taken)
    @adjust(at, index, -count)
    taken += count
  }

  taken
}

// Gives boxes on the line to a diet's households: those whose food is in the design `reserved`, or
// else those with nothing. Returns whether any got one.
fn Draft.hand_out(edit self, diet: Size, reserved: Size?) -> ignorable Bool {
  wanted = if reserved is some(from) { @designs[from].households[diet] } else { @unserved(diet) }
  var waiting: Int = wanted
  for at in 0..@designs.size {
    if waiting == 0 { break }
    if not (@designs[at].is_packed and @suits(at, diet)) { continue }
    room = if reserved is some(from) { @headroom_with(at, @designs[from]) } else { @headroom(at) }
    var count = min(room, waiting)
    if @problem.diets[diet].is_restricted { count += @take_from_general(at, waiting - count) }
    if reserved is some(from) { @adjust(from, diet, -count) }
    @adjust(at, diet, count)
    waiting -= count
  }

  waiting < wanted
}

// Gives boxes to one group of restricted households, or returns false if none can have any. Those
// with nothing go first, since the others keep their food if the boxes run out.
fn Draft.hand_out_to_restricted(edit self) -> Bool {
  for index, diet in @problem.diets {
    if diet.is_restricted and @hand_out(index, none) { return true }
  }

  for at in 0..@designs.size {
    if @designs[at].is_packed { continue }
    for diet in 0..@problem.diets.size {
      if @hand_out(diet, at) { return true }
    }
  }

  false
}

// Serves whoever can be served without changing the contents of any box, with restricted households
// ahead of general ones. The stock mustn't be overdrawn. Designs may change their positions.
pub fn Draft.top_up(edit self) {
  for at in 0..@designs.size {
    if not @is_line_full() { @designs[at].is_packed = true }
  }

  // The food that one group no longer needs may make boxes for another.
  while @hand_out_to_restricted() {}
  @drop_unused()
  for index, diet in @problem.diets {
    if not diet.is_restricted { @hand_out(index, none) }
  }
}

fn Draft.find_reserved_twins(self) -> (Size, Size)? {
  for later, box in @designs {
    if box.is_packed { continue }
    twin = @designs[..later].find_where(
      other => not other.is_packed and not other.differs_from(box, @problem)
    )
    if twin is some(earlier) { return (earlier, later) }
  }

  none
}

// Joins the boxes that hold the same food, and gives any places that that frees to reserved boxes.
pub fn Draft.join_twins(edit self) {
  while (plan.find_twins(@problem, @designs) else @find_reserved_twins()) is some((kept, dropped)) {
    twin = @designs.remove(dropped)
    for diet, count in twin.households { @designs[kept].households[diet] += count }
    @top_up()
  }
}

// Gives this food to more households of a diet, and takes general boxes apart for whatever isn't
// left over. They get a box if the line has room for it, and otherwise the food is reserved.
pub fn Draft.reclaim(edit self, diet: Size, take entries: List<Entry>, households: Size) {
  reserved = @open()
  @designs[reserved].entries = entries
  @reserve(reserved)
  @adjust(reserved, diet, households)
  for item in 0..@left.size {
    for at in 0..reserved {
      if @left[item] >= 0 { break }
      per_box = packages_in(@designs[at].entries, item)
      if per_box > 0 { _ = @take_from_general(at, (-@left[item]).ceil_div(per_box)) }
    }
  }

  @drop_unused()
  @top_up()
  @join_twins()
}

// Returns how much weight a box could still take. It's negative if the box is too heavy.
pub fn Draft.spare_weight(self, at: Size) -> Int {
  @problem.line.lifting_limit - 1 - @designs[at].weight(@problem)
}

pub fn Draft.is_overdrawn(self, at: Size, category: Size) -> Bool {
  @designs[at].entries.any(entry => entry.category == category and @left[entry.item] < 0)
}

pub fn Draft.suits(self, at: Size, diet: Size) -> Bool { @designs[at].suits(@problem, diet) }

fn Draft.may_hold(self, at: Size, item: Size) -> Bool {
  suits = @problem.items[item].suits
  for diet, count in @designs[at].households {
    if count > 0 and not suits[diet] { return false }
  }

  true
}

// Whether a box has its food for this category, and all of its households may eat that.
pub fn Draft.is_filled(self, at: Size, category: Size) -> Bool {
  entries = @designs[at].entries
  entries.any(entry => entry.category == category)
    and entries.all(entry => entry.category != category or @may_hold(at, entry.item))
}

// Puts a box's food for one category back on the shelf, and returns what it was.
pub fn Draft.empty(edit self, at: Size, category: Size) -> ignorable List<Pick> {
  count = @designs[at].count()
  var picks = List<Pick>()
  for entry in @designs[at].entries {
    if entry.category != category { continue }
    picks.push(Pick { item: entry.item, packages: entry.packages })
    @left[entry.item] += count * entry.packages
  }

  @designs[at].entries.retain(entry => entry.category != category)
  picks
}

pub data Terms {
  // What it costs to go over the lifting limit by as much again. If none, it isn't allowed.
  overweight_price: F64? = none,
  lowest_price: F64 = 0.0,  // No portion that meets a minimum costs less.
  spreads: Bool = false,
}

// The cost of adding a pick to some others, given how much of its item other boxes leave.
pub type Price = fn([Pick], Pick, Int) -> F64

// Lists the items that a box may use, roughly from the cheapest up.
fn Draft.offers(self, at: Size, category: Size, edit effort: Effort, price: Price) -> List<Offer> {
  count = @designs[at].count()
  var ranked = List<(F64, Offer)>()
  for item in @approved[category] {
    if not @may_hold(at, item) { continue }
    stocked = @problem.items[item]
    parts = stocked.worth[category].parts
    unit_price = price([], Pick { item, packages: 1 }, @left[item]) / F64(parts)
    offer = Offer { item, parts, weight: stocked.weight, in_stock: max(@left[item], 0) / count }
    ranked.push((unit_price * (1.0 + effort.rng.float() / 2.0), offer))
  }

  ranked.sort_by(((rank, _)) => rank)
  ranked.map(((_, offer)) => offer)
}

// Chooses a box's food for one category afresh, keeping what it has unless something is cheaper. If
// nothing fits, it leaves the category empty and returns false.
pub fn Draft.refill(
  edit self,
  at: Size,
  category: Size,
  terms: Terms,
  edit effort: Effort,
  price: Price,
) -> ignorable Bool {
  was_filled = @is_filled(at, category)
  before = @empty(at, category)
  offers = @offers(at, category, edit effort, price)
  limit = @problem.line.lifting_limit
  parts = @problem.categories[category].parts
  spare = @spare_weight(at)
  overweight_price = terms.overweight_price else 0.0
  request = Request {
    parts,
    max_weight: if terms.overweight_price is none { spare } else { limit },
    free_weight: spare,
    weight_price: overweight_price / F64(limit),
    weight_fee: overweight_price / 20.0,
    lowest_price: terms.lowest_price / F64(parts),
    spreads: terms.spreads,
    max_steps: 300 + 10 * offers.size,
  }

  weight = before.sum(pick => pick.packages * @problem.items[pick.item].weight)
  var cost = request.weight_cost(F64(weight))
  for index, pick in before { cost += price(before[..index], pick, @left[pick.item]) }
  can_stay = was_filled and weight <= request.max_weight
  current = if can_stay { Portion { picks: before, cost } } else { none }

  answer = portion.cheapest(request, offers, current, (picks, pick) => {
    price(picks, pick, @left[pick.item])
  })

  effort.steps += answer.steps + @designs[at].entries.size + @approved[category].size
  chosen = answer.portion else return false
  count = @designs[at].count()
  for pick in chosen.picks {
    @designs[at].entries.push(Entry { item: pick.item, category, packages: pick.packages })
    @left[pick.item] -= count * pick.packages
  }

  true
}

// Chooses which restricted diets share each box on the line, so that buying serves the most
// households. Anything can be bought, so all that matters is whether a group of diets has a box.
import ./lift
import ./plan { Design, Entry }
import ./problem { Problem }

// With this many diets, every grouping is tried, however many steps that takes.
const max_exact_diets = 8

type Grouper {
  given: read Problem,
  diets: [Size],  // From the largest down.
  max_steps: Int,
  most: Int,  // The households that `best` serves, or at first, the number to beat.
  best: List<Design>? = none,
  groups: List<List<Size>> = [],
  boxes: Map<List<Size>, List<Entry>?> = Map(),  // For each group that has been tried.
  steps: Int = 0,
}

fn Grouper.has_box(edit self, group: Size) -> Bool {
  diets = copy @groups[group]
  @steps += 10 + diets.size
  if @boxes.get(diets) is some(known) { return known is not none }
  finding = lift.box_to_buy(@given, diets, edit @steps)
  @boxes[diets] = if finding is :box(entries) { entries } else { none }
  finding is :box(_)
}

fn Grouper.design(self, group: [Size]) -> Design {
  some(some(entries)) = @boxes.get(group) else panic("only a group with a box is kept")
  var households = List<Size>.filled(@given.diets.size, 0)
  for diet in group { households[diet] = @given.diets[diet].households }
  Design { households, entries }
}

// Tries each diet from `next` on in every group, in a new one and in none.
fn Grouper.place(edit self, next: Size, served: Int) {
  if served > @most {
    @most = served
    @best = @groups.map(group => @design(group))
  }

  waiting = @diets[next..].sum(diet => @given.diets[diet].households)
  if served + waiting <= @most { return }
  if @diets.size > max_exact_diets and @steps > @max_steps { return }
  diet = @diets[next]
  for group in 0..min(@groups.size + 1, @given.line.max_designs) {
    if group == @groups.size { @groups.push([]) }
    @groups[group].push(diet)
    if @has_box(group) { @place(next + 1, served + @given.diets[diet].households) }
    _ = @groups[group].pop()
    if @groups[group].is_empty() { _ = @groups.pop() }
  }

  @place(next + 1, served)
}

// Returns boxes for as many of these diets' restricted households as the line can serve, if that's
// more than `to_beat`. They take no account of the stock.
pub fn serve_more(
  given: Problem,
  candidates: [Size],
  to_beat: Int,
  max_steps: Int,
) -> List<Design>? {
  diets = candidates
    .filter(diet => given.diets[diet].is_restricted and given.diets[diet].households > 0)
    .sorted_by(diet => -given.diets[diet].households)
  var grouper = Grouper { given, diets, max_steps, most: to_beat }
  grouper.place(0, 0)
  grouper.best
}

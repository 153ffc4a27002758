import ./positions { positions }
import ./samples { describe, lot, warehouse }

fn grouped(given: Problem, to_beat: Int, max_steps: Int) -> List<Text>? {
  diets = positions(given.diets.size)
  serve_more(given, diets, to_beat, max_steps).map(designs => describe(given, designs))
}

test "two small diets that can share a box come ahead of a larger one, if together they're more" {
  stock = [lot("rice", 12, 0, "a;b;c"), lot("tuna", 12, 0, "a"), lot("tofu", 12, 0, "b;c")]
  given = warehouse(stock, "general,50 a,9 b,4 c,6", 1)
  expect grouped(given, 9, 0) == ["[0, 0, 4, 6]: 1 rice 12, 1 tofu 12"]
  expect grouped(given, 10, 0) is none
}

test "with over eight diets, it stops when it runs out of steps" {
  stock = [lot("rice", 12, 0, "a;b;c;d;e;f;g;h;i"), lot("tuna", 12, 0, "a;b;c;d;e;f;g;h;i")]
  eight = "a,1 b,1 c,1 d,1 e,1 f,1 g,1 h,1"
  expect grouped(warehouse(stock, eight, 1), 7, 0) is not none
  expect grouped(warehouse(stock, "{eight} i,1", 1), 8, 0) is none
  expect grouped(warehouse(stock, "{eight} i,1", 1), 8, 1000) is not none
}

// Amounts as staff write them, such as "15.5 oz", and exact comparisons between them.
import big { Nat }
import unicode

pub type Written = Decimal(4)

// A million of any unit is far beyond a food box, and keeps a weight in micrograms inside an Int.
pub type Number = Written where 0 <= it <= 1_000_000

pub data Quantity { number: Number, unit: Text }

pub const expected_form = "a number up to 1000000 with at most 4 decimals and a unit, as in 15.5 oz"

pub Quantity is Shown {
  fn text(self) -> Text { "{@number.text().without_trailing_zeros()} {@unit}" }
}

// Letters, their accents, spaces and dots. Anything else, such as ½, may be meant for the number.
fn is_in_a_unit(char: Char) -> Bool {
  unicode.is_letter(char)
    or char == '.'
    or unicode.category(char) is :nonspacing_mark | :spacing_mark | :enclosing_mark
      | :space_separator
}

pub fn Quantity.read(text: Str) -> Quantity? {
  written = text.trim()
  end = try written.bytes.find_where(byte => not byte.is_digit() and byte != '.')
  unit = written[end..].trim()
  if not unit.chars.all(is_in_a_unit) { return none }
  Quantity { number: try Number.of(try Written.read(written[..end])), unit }
}

// A unit's size is in nanograms or in tenths of a nanoliter, which makes each one a whole number.
// Any other word, such as "serving", is a kind of its own.
type Kind = weight | volume | other(Text)

// Returns a unit's name without capitals, dots, spaces or a plural.
fn unit_key(unit: Str) -> Text {
  key = unicode.name_key(unit).replace(".", "").replace(" ", "")
  key.trim_suffix("s")
}

fn measure(key: Str) -> (Kind, u64) {
  claim result.1 > 0
  claim if result.0 is :other(word) { word == key and result.1 == 1 }

  match key {
    "g" | "gram" => (:weight, 1_000_000_000)
    "kg" | "kilogram" => (:weight, 1_000_000_000_000)
    "oz" | "ounce" => (:weight, 28_349_523_125)
    "lb" | "pound" => (:weight, 453_592_370_000)
    "ml" | "milliliter" => (:volume, 10_000_000_000)
    "l" | "liter" => (:volume, 10_000_000_000_000)
    "floz" | "fluidounce" => (:volume, 295_735_295_625)
    "cup" => (:volume, 8 * 295_735_295_625)
    "pt" | "pint" => (:volume, 16 * 295_735_295_625)
    "qt" | "quart" => (:volume, 32 * 295_735_295_625)
    "gal" | "gallon" => (:volume, 128 * 295_735_295_625)
    else => (:other(key), 1)
  }
}

spec fn equals(count: Int, unit: Str, other_count: Int, other_unit: Str) -> Bool {
  measure(unit).0 == measure(other_unit).0
    and count * measure(unit).1 == other_count * measure(other_unit).1
}

// These are the legal US definitions. A gallon is 231 cubic inches, and an inch is 2.54 cm.
pub proof fn units_are_as_defined() {
  claim measure("g") == (:weight, 1_000_000_000) and measure("ml").0 is :volume
  claim equals(1, "kg", 1000, "g")
    and equals(100_000, "lb", 45_359_237, "g")
    and equals(1, "lb", 16, "oz")
  claim equals(1, "l", 1000, "ml")
    and equals(100 * 100 * 100, "gal", 231 * 254 * 254 * 254, "ml")
    and equals(1, "gal", 4, "qt")
    and equals(1, "qt", 2, "pt")
    and equals(1, "pt", 2, "cup")
    and equals(1, "cup", 8, "floz")
  claim equals(1, "gram", 1, "g")
    and equals(1, "kilogram", 1, "kg")
    and equals(1, "ounce", 1, "oz")
    and equals(1, "pound", 1, "lb")
    and equals(1, "milliliter", 1, "ml")
    and equals(1, "liter", 1, "l")
    and equals(1, "fluidounce", 1, "floz")
    and equals(1, "pint", 1, "pt")
    and equals(1, "quart", 1, "qt")
    and equals(1, "gallon", 1, "gal")
}

// The exact amount, in a unit of its kind that's small enough for it to be whole.
pub spec fn Quantity.exact(self) -> Int { @number.units * measure(unit_key(@unit)).1 }

pub spec fn Quantity.converts_to(self, other: Quantity) -> Bool {
  measure(unit_key(@unit)).0 == measure(unit_key(other.unit)).0
}

// Whether this is a weight, and comes to these micrograms when it's rounded that way.
pub spec fn Quantity.weighs(self, micrograms: Int, rounding: Rounding) -> Bool {
  measure(unit_key(@unit)).0 is :weight and is_rounded(micrograms, @exact(), microgram, rounding)
}

// A microgram on the scale of `exact`, whose number has four decimals and whose unit is a nanogram.
const microgram = 10_000 * 1000

pub spec fn is_rounded(whole: Int, top: Int, bottom: Int, rounding: Rounding) -> Bool {
  match rounding {
    :down => whole * bottom <= top < (whole + 1) * bottom
    :up => (whole - 1) * bottom < top <= whole * bottom
  }
}

// An exact fraction, in its lowest terms.
pub type Ratio { pub readonly top: Nat, pub readonly bottom: Nat }
  claim @bottom.value() > 0

pub spec fn Ratio.is_exactly(self, top: Int, bottom: Int) -> Bool {
  bottom > 0 and @top.value() * bottom == top * @bottom.value()
}

fn divide(top: Nat, bottom: Nat) -> big.NatDivision {
  top.div_rem(bottom) else panic("a ratio's bottom is never zero")
}

// The library's gcd isn't proved, so this checks that nothing is lost.
fn cancel(number: Nat, factor: Nat) -> Nat {
  claim result.value() * factor.value() == number.value() and factor.value() > 0

  division = divide(number, factor)
  if not division.remainder.is_zero() { panic("a common factor leaves no remainder") }
  division.quotient
}

fn lowest_terms(top: Nat, bottom: Nat) -> Ratio {
  proved require bottom.value() > 0
  claim result.is_exactly(top.value(), bottom.value())

  common = top.gcd(bottom)
  Ratio { top: cancel(top, common), bottom: cancel(bottom, common) }
}

fn to_int(n: Nat) -> Int? {
  claim if result is some(small) { small == n.value() } else { n.value() > Int.max_value() }

  Int.of(try n.to_u64())
}

pub fn Ratio.times(self, other: Ratio) -> Ratio {
  claim result.is_exactly(@top.value() * other.top.value(), @bottom.value() * other.bottom.value())

  lowest_terms(@top.mul(other.top), @bottom.mul(other.bottom))
}

// Returns none if it doesn't fit in an Int.
pub fn Ratio.denominator(self) -> Int? { to_int(@bottom) }

pub fn Ratio.to_float(self) -> F64 {
  @top.to_integer().divide_to_float(@bottom.to_integer()) else panic("quantities are bounded")
}

pub type Rounding = down | up

// Returns this fraction of `whole`, or none if that doesn't fit in an Int.
pub fn Ratio.of_whole(self, whole: Size, rounding: Rounding) -> Int? {
  claim match result {
    some(part) => is_rounded(part, @top.value() * whole, @bottom.value(), rounding)
    none => @top.value() * whole > Int.max_value() * @bottom.value()
  }

  division = divide(@top.mul(Nat.from_u64(u64(whole))), @bottom)
  rounds_up = rounding is :up and not division.remainder.is_zero()
  (try to_int(division.quotient)).checked_add(if rounds_up { 1 } else { 0 })
}

// Returns how many times `other` goes into this quantity, or none if their units measure different
// things.
pub fn Quantity.per(self, other: Quantity) -> Ratio? {
  require other.number > 0
  claim (result is not none) == @converts_to(other)
  claim if result is some(ratio) { ratio.is_exactly(@exact(), other.exact()) }

  (kind, size) = measure(unit_key(@unit))
  (other_kind, other_size) = measure(unit_key(other.unit))
  if kind != other_kind { return none }
  lowest_terms(
    Nat.from_u64(u64(@number.units)).mul(Nat.from_u64(size)),
    Nat.from_u64(u64(other.number.units)).mul(Nat.from_u64(other_size)),
  )
}

pub fn Quantity.is_same_as(self, other: Quantity) -> Bool {
  @per(other) is some(ratio) and ratio.top == ratio.bottom
}

// Returns none if this isn't a weight.
pub fn Quantity.micrograms(self, rounding: Rounding) -> Int? {
  claim (result is not none) == (measure(unit_key(@unit)).0 is :weight)
  claim if result is some(micrograms) { @weighs(micrograms, rounding) }

  (:weight, size) = measure(unit_key(@unit)) else return none
  exact = Nat.from_u64(u64(@number.units)).mul(Nat.from_u64(size))
  lowest_terms(exact, Nat.from_u64(microgram)).of_whole(1, rounding)
    else panic("a million kilograms fits")
}

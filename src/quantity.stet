// Amounts as staff write them, such as "15.5 oz", and exact comparisons between them.
import big { Nat }
import unicode

pub type Written = Decimal(4)

// A million of any unit is far beyond a food box, and keeps a weight in micrograms inside an Int.
pub type Number = Written where 0 <= it <= 1_000_000

pub data Quantity { number: Number, unit: Text }

pub const expected_form = "a number up to 1000000 with at most 4 decimals and a unit, as in 15.5 oz"

pub Quantity is Shown {
  fn text(self) -> Text { "{@number.text().without_trailing_zeros()} {@unit}" }
}

pub fn Quantity.read(text: Str) -> Quantity? {
  written = text.trim()
  end = try written.bytes.find_where(byte => not byte.is_digit() and byte != '.')
  unit = written[end..].trim()
  if not unit.bytes.all(byte => byte.is_letter() or byte == ' ' or byte == '.' or byte >= 128) {
    return none
  }

  Quantity { number: try Number.of(try Written.read(written[..end])), unit }
}

// A unit's size is in nanograms or in tenths of a nanoliter, which makes each one a whole number.
// Any other word, such as "serving", is a kind of its own.
type Kind = weight | volume | other(Text)

fn measure(unit: Str) -> (Kind, u64) {
  key = unicode.name_key(unit).replace(".", "").replace(" ", "")
  match key.trim_suffix("s") {
    "g" | "gram" => (:weight, 1_000_000_000)
    "kg" | "kilogram" => (:weight, 1_000_000_000_000)
    "oz" | "ounce" => (:weight, 28_349_523_125)
    "lb" | "pound" => (:weight, 453_592_370_000)
    "ml" | "milliliter" => (:volume, 10_000_000_000)
    "l" | "liter" => (:volume, 10_000_000_000_000)
    "floz" | "fluidounce" => (:volume, 295_735_295_625)
    "cup" => (:volume, 8 * 295_735_295_625)
    "pt" | "pint" => (:volume, 16 * 295_735_295_625)
    "qt" | "quart" => (:volume, 32 * 295_735_295_625)
    "gal" | "gallon" => (:volume, 128 * 295_735_295_625)
    else => (:other(key.trim_suffix("s")), 1)
  }
}

// An exact fraction, in its lowest terms.
pub type Ratio { pub readonly top: Nat, pub readonly bottom: Nat }

fn divide(top: Nat, bottom: Nat) -> big.NatDivision {
  top.div_rem(bottom) else panic("a ratio's bottom is never zero")
}

fn lowest_terms(top: Nat, bottom: Nat) -> Ratio {
  common = top.gcd(bottom)
  Ratio { top: divide(top, common).quotient, bottom: divide(bottom, common).quotient }
}

fn to_int(n: Nat) -> Int? { Int.of(try n.to_u64()) }

pub fn Ratio.times(self, other: Ratio) -> Ratio {
  lowest_terms(@top.mul(other.top), @bottom.mul(other.bottom))
}

// Returns none if it doesn't fit in an Int.
pub fn Ratio.denominator(self) -> Int? { to_int(@bottom) }

pub fn Ratio.to_float(self) -> F64 {
  @top.to_integer().divide_to_float(@bottom.to_integer()) else panic("quantities are bounded")
}

pub type Rounding = down | up

// Returns this fraction of `whole`, or none if that doesn't fit in an Int.
pub fn Ratio.of_whole(self, whole: Size, rounding: Rounding) -> Int? {
  division = divide(@top.mul(Nat.from_u64(u64(whole))), @bottom)
  rounds_up = rounding is :up and not division.remainder.is_zero()
  (try to_int(division.quotient)).checked_add(if rounds_up { 1 } else { 0 })
}

// Returns how many times `other` goes into this quantity, or none if their units measure different
// things.
pub fn Quantity.per(self, other: Quantity) -> Ratio? {
  require other.number > 0

  (kind, size) = measure(@unit)
  (other_kind, other_size) = measure(other.unit)
  if kind != other_kind { return none }
  lowest_terms(
    Nat.from_u64(u64(@number.units)).mul(Nat.from_u64(size)),
    Nat.from_u64(u64(other.number.units)).mul(Nat.from_u64(other_size)),
  )
}

pub fn Quantity.is_same_as(self, other: Quantity) -> Bool {
  @per(other) is some(ratio) and ratio.top == ratio.bottom
}

// Returns none if this isn't a weight.
pub fn Quantity.micrograms(self, rounding: Rounding) -> Int? {
  grams = try @per(Quantity { number: 1, unit: "g" })
  grams.of_whole(1_000_000, rounding) else panic("a million kilograms fits")
}

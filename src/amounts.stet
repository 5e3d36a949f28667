// Exact amounts, as people type and read them.

// Three places hold both cents and a marathon's 42.195 km.
pub type Amount = Decimal(3)

// A quadrillion. A few amounts of this size can still be added in 64 bits.
pub const most: Amount = 1_000_000_000_000_000

pub type Bounded = Amount where -most <= it <= most

// Each is named as a voyage's unit is.
pub table Currency | sign: Str {
  dollars          | "$"
  euros            | "€"
  pounds           | "£"
}

// A currency's sign, and the whole amount that bore it, such as -$40.
pub data Sign { currency: Currency, written: Text }

pub fn sign_of(written: Str) -> Sign? {
  currency_of(written).map(currency => Sign { currency, written })
}

fn currency_of(text: Str) -> Currency? {
  Currency.all.first_where(currency => text.contains(currency.sign))
}

// Reads an amount such as 12, -3.5, +1,200 or -$40. It never rounds, and a comma can only set off
// thousands, so that 1,5 is refused and not taken for 15.
pub fn read(text: Str) -> Bounded? {
  is_negative = text.starts_with("-")
  unsigned = text.strip_prefix("-") else text.trim_prefix("+")
  digits = unsigned.trim_prefix(currency_of(text)?.sign else "")
  if not is_bare_number(digits) { return none }

  (whole, fraction) = digits.cut('.')
  if whole.has(',') and not is_grouped(whole) { return none }

  plain = if fraction is some(places) {
    "0{whole.replace(",", "")}.{places}"
  } else {
    whole.replace(",", "")
  }

  size = try Bounded.of(try Amount.read(plain))
  if is_negative { -size } else { size }
}

// Says whether the text is digits, perhaps with commas or points.
pub fn is_bare_number(text: Str) -> Bool {
  text.bytes.all(byte => byte.is_digit() or byte is ',' | '.')
    and text.bytes.any(byte => byte.is_digit())
}

fn is_grouped(whole: Str) -> Bool {
  groups = whole.split(',').list()
  [first, ..] = groups else return false
  1 <= first.size <= 3 and not first.starts_with("0") and groups[1..].all(group => group.size == 3)
}

// Writes the amount in full, with no places if it's whole, and otherwise two or three.
pub fn exact(amount: Amount) -> Text {
  text = amount.text().with_commas()
  text.strip_suffix(".000") else text.trim_suffix("0")
}

pub fn signed(amount: Amount) -> Text {
  if amount > 0 { "+{exact(amount)}" } else { exact(amount) }
}

expect read("12") == 12
expect read("-3.5") == -3.5
expect read(".5") == 0.5
expect read("+1,200.25") == 1200.25
expect read("-$40") == -40
expect exact(1200) == "1,200"
expect exact(-12.5) == "-12.50"
expect exact(42.195) == "42.195"
expect signed(3) == "+3"

test "a doubtful amount is refused" {
  text = each("", "-", ".", "1,5", "0,500", "12,34,567", "1.2345", "--1", "1e3", "1.2.3", "1.000,5")
  expect read(text) is none
  expect read(each("1000000000000001", "$€1", "€$1", "$$1", "$-1", "1€")) is none
}

test "what's written reads back the same" (amount: Bounded) {
  expect read(exact(amount)) == amount
  expect read(signed(amount)) == amount
}

// Reads single values as people type them, in a cell or on the command line.
import big { Nat }
import decimal
import unicode
import ./worksheet { Dollars, Money, Percent, Percentage, Status, Worth }

// What each kind of value has to be, in the words that a complaint uses.
pub const percent_rule = "a percentage from 0 to 100, with at most two decimal places"
pub const dollars_rule = "an amount such as 75 or 62.50"
pub const rank_rule = "a whole number from 1 up"
pub const cap_rule = "a whole number, 1 or more"
pub const worth_rule = "a whole number from 1 to 100"
pub const status_rule = "applied, denied, admitted, affordable, unaffordable or blank"
pub const yes_or_no_rule = "yes, no or blank"

pub fn percent(text: Str) -> Percent? {
  Percent.of(Percentage.units(try hundredths(text.trim_suffix("%"))))
}

pub fn dollars(text: Str) -> Dollars? {
  Dollars.of(Money.units(try hundredths(text.trim_prefix("$"))))
}

// A third decimal place is refused even if it's 0, since "1.500" is how many people write 1,500.
fn hundredths(text: Str) -> Int? { decimal.read_entered(text, 2) }

// A name as a table shows it: without direction marks, and with U+FFFD for a control character.
pub fn shown_name(text: Str) -> Text { unicode.format_table([[text]], []).trim_suffix("\n") }

// Direction marks and characters of no width, which come along unseen when text is pasted.
const invisible = ['\u{200e}', '\u{200f}', '\u{61c}', '\u{200b}', '\u{2060}', '\u{feff}']

// Two names, or two headings, are the same if their keys are. A blank one's key is empty.
pub fn name_key(text: Str) -> Text {
  visible = unicode.split_where(text, char => invisible.has(char)).join("")
  words = unicode.split_where(visible, char => char is ' ' | '\t' | '\u{a0}')
  unicode.name_key(words.filter(word => not word.is_empty()).join(" "))
}

pub fn rank(text: Str) -> Int? {
  number = try text.to_int()
  if number >= 1 { number } else { none }
}

// No number is too large. As with a rank, it may start with a plus sign.
pub fn cap(text: Str) -> Nat? {
  number = try Nat.parse_decimal(text.trim_prefix("+"), max_digits: text.size)
  if number.is_zero() { none } else { number }
}

pub fn worth(text: Str) -> Worth? { Worth.of(try text.to_int()) }

pub fn status(text: Str) -> Status? { Status.from_name(text.lower_ascii()) }

pub fn yes_or_no(text: Str) -> Bool? {
  match text.lower_ascii() {
    "yes" | "y" | "true" => true
    "no" | "n" | "false" | "" => false
    else => none
  }
}

expect percent("12.5%") == 12.5 and percent("100") == 100 and percent("0") == 0
expect ["100.01", "-1", "33.333", "", "%", "half"].all(text => percent(text) is none)
expect dollars("$62.50") == 62.5 and dollars("0") == 0
expect ["-5", "1.005", "1,000", "", "1e30"].all(text => dollars(text) is none)
expect dollars("1.500") is none and percent("50.000") is none
expect shown_name("Oak\u{200e}\tNorth \u{200f}") == "Oak\u{fffd}North "
expect name_key("\u{200e} OAK \u{200b}\tE\u{2060}\u{301}cole\u{a0}") == name_key("Oak École")
expect rank("3") == 3 and ["0", "1.5", ""].all(text => rank(text) is none)
expect cap("1") == Nat.from_u64(1) and cap("+08") == Nat.from_u64(8)
expect cap("100000000000000000000") == Nat.from_u64(10).pow(20)

expect ["0", "00", "-1", "2.5", "4.0", "1,000", "1_0", "1e3", "++1", "+", "four", ""].all(
  text => cap(text) is none
)

expect worth("1") == 1 and worth("100") == 100
expect ["0", "101", "-5", "7.5", "80.0", "80%", "high", ""].all(text => worth(text) is none)
expect status("denied") == :denied and status("UnAffordable") == :unaffordable
expect ["deferred", "admit", "denied?", ""].all(text => status(text) is none)
expect yes_or_no("Yes") == true and yes_or_no("") == false and yes_or_no("maybe") is none

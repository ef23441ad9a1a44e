// Tests two versions of a toy address parser on made-up addresses, and asks where they go wrong.
import random
import weakspots { Case, Value }

data Address {
  area: Text,
  country: Text,
  street: Text,
  apartment: Int?,
  town: Text,
  has_typo: Bool,
}

// An apartment number has a field of its own in rural addresses, and follows the street in others.
fn Address.line(self) -> Text {
  town = if @has_typo { @town.lower_ascii() } else { @town }
  apartment = @apartment else return "{@street}, {town}"
  if @area == "rural" {
    "{@street}, Apt {apartment}, {town}"
  } else {
    "{@street} #{apartment}, {town}"
  }
}

// The first version takes the town to be the second field.
fn old_town(line: Str) -> Str? { (try line.split(',').get(1)).trim() }

// The second version also cuts the line down to fit a buffer.
fn new_town(line: Str) -> Str? { old_town(line.first_bytes(48)) }

fn random_address(edit rng: random.Rng) -> Address {
  Address {
    area: ["rural", "suburban", "urban"][rng.below(3)],
    country: ["CA", "IE", "NZ", "US"][rng.below(4)],
    street: "{rng.between(1, 999)} {"Long ".repeat(rng.below(4) * rng.below(3))}Mill Road",
    apartment: if rng.chance(0.15) { some(rng.between(1, 60)) } else { none },
    town: ["Ashford", "Bray", "Clifton", "Dunmore"][rng.below(4)],
    has_typo: rng.chance(0.02),
  }
}

fn test_case(id: Str, address: Address) -> Case {
  line = address.line()
  var attributes = Map<Text, Value>()
  attributes["area"] = :category(address.area)
  attributes["country"] = :category(address.country)
  attributes["length"] = :number(F64(line.size))
  if address.apartment is some(number) { attributes["apartment"] = :number(F64(number)) }

  Case {
    id,
    attributes,
    passed: new_town(line) == address.town,
    passed_before: old_town(line) == address.town,
  }
}

fn main() {
  var rng = random.new(1)
  cases = List.filled_by(4000, at => test_case("address-{at}", random_address(edit rng)))

  Console.print("Where does the parser fail?\n{weakspots.find_failures(cases)}")
  Console.print("\nWhere did it get worse?\n{weakspots.find_regressions(cases)}")
}

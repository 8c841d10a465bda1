// The texts of an airline and an agency. They aren't in a .tests file, so that test/large.stet can
// have them too.

pub const fare_check = "check Fare 4caa9182382a6e62\n"
pub const cents_line = "Cents = unsigned(32)\n"
pub const fare_line = "Fare = record(amount: Cents, rules: list(Rule))\n"
pub const route_line = "Route = array(2, chars(3))\n"
pub const rule_line = "Rule = record(carrier: chars(2), fares: list(Fare))\n"

// These are the airline's whole text, and the text of its Fare.
pub const airline_text: Text = cents_line + fare_line + route_line + rule_line
pub const fare_text: Text = fare_check + cents_line + fare_line + rule_line

// The agency's Price is the airline's Fare, but for the width of a carrier.
pub const agency_text = """
  check Price 82eb578267adb432
  Price = record(amount: unsigned(32), rules: Terms)
  Terms = list(record(carrier: chars(3), fares: list(Price)))

  """

// An airline and an agency check that they mean the same thing by a fare, and then fall out of
// step.
import typeprint { Schema }

fn airline_schema() -> Schema {
  var schema = Schema.new()
  schema.define("Fare", :record([("amount", :unsigned(32)), ("rules", :list(:named("Rule")))]))
  schema.define("Rule", :record([("carrier", :chars(2)), ("fares", :list(:named("Fare")))]))
  schema.define("Route", :array(2, :chars(3)))
  schema
}

// The agency has its own names and an alias, and spells out one turn of the circle.
fn agency_schema() -> Schema {
  var schema = Schema.new()
  schema.define("Terms", :list(:record([
    ("fares", :list(:named("AddOn"))),
    ("carrier", :chars(2)),
  ])))
  schema.define("Price", :record([("rules", :named("Terms")), ("amount", :unsigned(32))]))
  schema.define("AddOn", :record([("rules", :named("Terms")), ("amount", :named("Cents"))]))
  schema.define("Cents", :unsigned(32))
  schema.define("Trip", :array(2, :chars(3)))
  schema
}

fn compare(edit airline: Schema, ours: Str, edit agency: Schema, theirs: Str) {
  prints = "{ours} {airline.fingerprint(ours)}, {theirs} {agency.fingerprint(theirs)}"
  match airline.difference(ours, agency, theirs) {
    none => Console.print("{prints}: agreed")
    some(difference) => Console.print("{prints}: they differ at {difference}")
  }
}

fn main() {
  var airline = airline_schema(), agency = agency_schema()
  compare(edit airline, "Fare", edit agency, "Price")
  compare(edit airline, "Route", edit agency, "Trip")

  Console.print("The agency widens Cents.")
  before = agency.hashed_count()
  agency.define("Cents", :unsigned(64))
  compare(edit airline, "Fare", edit agency, "Price")
  compare(edit airline, "Route", edit agency, "Trip")
  Console.print("It hashed {agency.hashed_count() - before} of its 5 definitions again.")
}

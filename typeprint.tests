fn schema_defining(definitions: [(Text, Type)]) -> Schema {
  var schema = Schema.new()
  for (name, definition) in definitions { schema.define(name, definition) }
  schema
}

fn print_of(definition: Type) -> Fingerprint {
  var schema = schema_defining([("It", definition)])
  schema.fingerprint("It")
}

fn fare(amount: Type, rule: Type) -> Type { :record([("amount", amount), ("rules", :list(rule))]) }
fn rule(inner: Type) -> Type { :record([("carrier", :chars(2)), ("fares", :list(inner))]) }
fn pair(left: Type, right: Type) -> Type { :record([("left", left), ("right", right)]) }

fn fares() -> Schema {
  schema_defining([("Fare", fare(:unsigned(32), :named("Rule"))), ("Rule", rule(:named("Fare")))])
}

test "order, names and aliases don't change a fingerprint" {
  var ours = fares()
  var theirs = schema_defining([
    ("Condition", :record([("fares", :list(:named("Price"))), ("carrier", :chars(2))])),
    ("Price", :named("Tariff")),
    ("Tariff", fare(:named("Cents"), :named("Condition"))),
    ("Cents", :unsigned(32)),
  ])

  expect theirs.fingerprint("Condition") == ours.fingerprint("Rule")
  expect theirs.fingerprint("Price") == ours.fingerprint("Fare")
  expect ours.fingerprint("Fare") != ours.fingerprint("Rule")
}

test "unrolling doesn't change a fingerprint" {
  var schema = fares()
  schema.define("Before", fare(:unsigned(32), rule(:named("Fare"))))
  schema.define("Twice", fare(:unsigned(32), rule(fare(:unsigned(32), rule(:named("Twice"))))))
  expect schema.fingerprint(each("Before", "Twice")) == schema.fingerprint("Fare")
}

test "a loop joins the higher of two cycles, even if a copy of the lower was hashed later" {
  var schema = schema_defining([
    ("Low", :list(:named("Low"))),
    ("High", :record([("a", :named("Low")), ("b", :named("High")), ("c", :named("High"))])),
    ("Copy", :list(:named("Copy"))),
    ("Loop", :record([("a", :named("Copy")), ("b", :named("High")), ("c", :named("Loop"))])),
  ])

  expect schema.fingerprint("High") == schema.fingerprint("Loop")
}

test "kinds, widths and field names all enter into a fingerprint" {
  all: List<Type> = [
    :boolean,
    :text,
    :unsigned(8),
    :unsigned(9),
    :signed(8),
    :signed(9),
    :float(8),
    :float(9),
    :chars(8),
    :chars(9),
    :list(:text),
    :optional(:text),
    :array(0, :text),
    :array(1, :text),
    :record([]),
    :choice([]),
    :record([("", :text)]),
    :choice([("", :text)]),
    :record([("a", :text)]),
    :record([("A", :text)]),
    :record([("a", :text), ("bc", :text)]),
    :record([("ab", :text), ("c", :text)]),
    pair(:text, :boolean),
    pair(:boolean, :text),
    pair(:named("It"), :text),
    pair(:text, :named("It")),
    pair(:named("It"), :named("It")),
  ]

  expect Set.of(all.map(each => print_of(each))).size == all.size
}

test "a broken name only stops the types that reach it" {
  var schema = fares()
  schema.define("Trip", pair(:named("Fare"), :list(:named("Leg"))))
  schema.define("Echo", :named("Echo"))
  schema.define("Call", :list(:named("Echo")))
  expect schema.fingerprint("Trip") fails :undefined("Leg")
  expect schema.fingerprint("Call") fails :alias_loop("Echo")
  expect schema.fingerprint("Nothing") fails :undefined("Nothing")
  expect schema.fingerprints() fails :undefined("Leg")
  expect schema.fingerprint("Fare") succeeds

  schema.define("Leg", :named("Trip"))
  schema.define("Echo", :text)
  expect schema.fingerprints().size == 6
  expect schema.fingerprints()["Leg"] == schema.fingerprint("Trip")
}

test "a type that was found broken is looked at again after an edit on the way" {
  var schema = schema_defining([
    ("Trip", pair(:named("Leg"), :named("Price"))),
    ("Leg", :list(:named("Airport"))),
    ("Price", :named("Cents")),
  ])

  expect schema.fingerprint("Trip") fails :undefined("Airport")
  schema.define("Airport", :named("Airport"))
  expect schema.fingerprint("Trip") fails :alias_loop("Airport")
  expect schema.remove("Airport")
  expect schema.fingerprint("Trip") fails :undefined("Airport")
  schema.define("Leg", :text)
  expect schema.fingerprint("Trip") fails :undefined("Cents")
  schema.define("Cents", :boolean)
  expect schema.fingerprint("Trip") == print_of(pair(:text, :boolean))
}

test "an edit rehashes only the types that reach it, when they're asked for" {
  var schema = fares()
  schema.define("Airport", :chars(3))
  schema.define("Ticket", pair(:named("Airport"), :named("Fare")))
  before = schema.fingerprints()
  expect schema.hashed_count() == 4

  schema.define("Airport", :chars(4))
  schema.define("Rule", rule(:named("Fare")))  // This is what it was already.
  expect schema.fingerprint("Fare") == before["Fare"] and schema.hashed_count() == 4
  expect schema.fingerprint("Ticket") != before["Ticket"] and schema.hashed_count() == 6

  schema.define("Airport", :chars(3))
  expect schema.fingerprints() == before and schema.hashed_count() == 8
}

test "a removed type is missed only by those that reach it" {
  var schema = fares()
  schema.define("Ticket", :list(:named("Fare")))
  before = schema.fingerprints()
  expect schema.remove("Ticket") and not schema.remove("Ticket")
  expect schema.fingerprints() == before.filter((name, _) => name != "Ticket")
  expect schema.remove("Rule") and not schema.remove("Rule")
  expect schema.fingerprint("Fare") fails :undefined("Rule")
}

test "a steady turnover of names needs no more memory" {
  var schema = fares()
  for number in 0..100 {
    schema.define("Draft {number}", :list(:named("Missing {number}")))
    schema.define("Draft {number}", pair(:named("Fare"), :named("Draft {number}")))
    _ = schema.fingerprint("Draft {number}")
    expect schema.remove("Draft {number}")
  }

  expect schema.definitions.ids.size == 2 and schema.definitions.entries.size == 4
  expect schema.definitions.entries.sum(entry => entry.dependents.size) == 2
}

test "a refused definition leaves the old one" {
  var schema = fares()
  before = schema.fingerprints()
  expect schema.define("Fare", :choice([("a", :text), ("a", :text)])) fails DuplicateField {
    name: "a",
  }

  expect schema.fingerprints() == before
}

fn difference_text(ours: Type, theirs: Type) -> Text? {
  schema = schema_defining([("Ours", ours), ("Theirs", theirs)])
  schema.difference("Ours", schema, "Theirs").map(found => "{found}")
}

test "a difference says where it is, and what each side has there" {
  theirs = schema_defining([
    ("Price", fare(:unsigned(32), rule(:named("Wide")))),
    ("Wide", fare(:unsigned(64), rule(:named("Price")))),
  ])

  expect fares().difference("Fare", theirs, "Price") == Difference {
    path: [:field("rules"), :item, :field("fares"), :item, :field("amount")],
    left: Shape { kind: :unsigned, width: 32 },
    right: Shape { kind: :unsigned, width: 64 },
  }
}

test difference_text {
  :list(:named("Ours")), :list(:list(:named("Theirs")))       => none
  :record([]), :choice([])                                    => "record versus choice"
  :array(2, :text), :array(3, :boolean)                       => "array(2) versus array(3)"
  :record([]), :record([("tax", :text)])                      => "tax: no such field versus text"
  :choice([("a", :text)]), :choice([("b", :text)])            => "a: text versus no such field"
  pair(:list(:text), :text), pair(:list(:boolean), :chars(1)) => "right: text versus chars(1)"
  :list(:optional(pair(:text, :text))), :list(:optional(pair(:float(32), :boolean))) => "[]?.left: text versus float(32)"
}

test "a difference shows the width of each kind that has one" {
  expect difference_text(:signed(8), :float(16)) == "signed(8) versus float(16)"
  expect difference_text(:unsigned(258), :chars(258)) == "unsigned(258) versus chars(258)"
  expect difference_text(:boolean, :optional(:text)) == "boolean versus optional"
  expect difference_text(:list(:text), :array(0, :text)) == "list versus array(0)"
}

test "a path's text shows a step into a field with no name" {
  ours: Type = :record([("", :record([("a", :text)]))])
  theirs: Type = :record([("", :record([("a", :boolean)]))])
  expect difference_text(ours, theirs) == `"".a: text versus boolean`
}

test "two types that share a fingerprint still have a difference" {
  var schema = schema_defining([
    ("A", :record([("lnmmdcbddchfball", :text)])),
    ("B", :record([("ollfnelilbgnbmcj", :text)])),
  ])

  words = "lnmmdcbddchfball: text versus no such field"
  expect schema.difference("A", schema, "B").map(found => "{found}") == words
  for name in ["A", "B"] { expect "{schema.fingerprint(name)}" == "4a867ed8ab467628" }
  expect schema.difference("A", schema, "B").map(found => "{found}") == words
}

test "the order of an enumeration's cases counts only if it's in their names" {
  ours: Type = :choice([("economy", :record([])), ("first", :record([]))])
  theirs: Type = :choice([("first", :record([])), ("economy", :record([]))])
  expect "{print_of(ours)} {print_of(theirs)}" == "83aa4fe283d156e1 83aa4fe283d156e1"
  expect difference_text(ours, theirs) is none

  numbered: Type = :choice([("0 economy", :record([])), ("1 first", :record([]))])
  swapped: Type = :choice([("0 first", :record([])), ("1 economy", :record([]))])
  expect "{print_of(numbered)} {print_of(swapped)}" == "2987706e28a67333 8f382bba7ff6bf90"
  expect difference_text(numbered, swapped) == `"0 economy": record versus no such field`
}

test "a difference isn't guessed at past a broken name" {
  schema = schema_defining([("Trip", :list(:named("Leg"))), ("Echo", :named("Echo"))])
  expect schema.difference("Trip", schema, "Trip") fails :undefined("Leg")
  expect schema.difference("Trip", schema, "Echo") fails :alias_loop("Echo")
  expect schema.difference("Trip", fares(), "Trip") fails :undefined("Trip")
}

test "problems and fingerprints read well" {
  expect "{Unresolved.undefined("Leg")}" == "the type Leg isn't defined"
  expect "{Unresolved.alias_loop("Leg")}" == "the type Leg is only an alias for itself"
  expect "{DuplicateField { name: "a" }}" == "two fields are named a"

  small = Fingerprint { value: 0x1f2 }
  expect "{small}" == "00000000000001f2" and small.bytes() == [0, 0, 0, 0, 0, 0, 1, 0xf2]
  expect Fingerprint.from_bytes(small.bytes()) == small and Fingerprint.from_bytes([1]) is none
}

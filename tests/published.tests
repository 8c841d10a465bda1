// Rule 5. These are FORMAT.md's examples, which a Python program worked out from that page alone.
// Partners keep fingerprints, so a change to any of them is a bug, even if the model agrees with
// it.
import typeprint { Field, Schema, Type }

fn published(definition: Type) -> Text {
  var schema = Schema.new()
  schema.define("Fare", :record([("amount", :unsigned(32)), ("rules", :list(:named("Rule")))]))
  schema.define("Rule", :record([("carrier", :chars(2)), ("fares", :list(:named("Fare")))]))
  schema.define("It", definition)
  "{schema.fingerprint("It")}"
}

test published {
  :boolean                         => "4a7022839972eeb8"
  :unsigned(32)                    => "fc82b8eed253c995"
  :signed(64)                      => "1ec261c4c63aeb9a"
  :float(32)                       => "1e227be5234f1505"
  :text                            => "406a202b87a1b639"
  :chars(0x0102_0304)              => "b1f6db13d4e7c8f7"
  :list(:chars(3))                 => "ce763b5cf63ff81c"
  :array(0xffff_ffff, :text)       => "49b3e2ebafab5110"
  :optional(:boolean)              => "f2975d611f4c6084"
  :record([])                      => "bde967b82ac017ba"
  :choice([])                      => "cc498b61b6017c96"
  :list(:optional(:text))          => "74cbabb45ec91903"
  :named("Fare")                   => "4caa9182382a6e62"
  :named("Rule")                   => "b938d28685a75da8"
  :list(:optional(:named("Fare"))) => "c40bb982d93dc1d4"
}

test "names are sorted and hashed as published" {
  cases: List<Field> = [
    ("é", :text),
    ("z", :boolean),
    ("Z", :record([])),
    ("", :text),
    ("baggage_allowance_kg", :unsigned(8)),
  ]

  expect published(:choice(cases)) == "e850f85f18db021c"
  expect published(:record([("x".repeat(300), :text)])) == "ac98af3d9a4916c9"
}

fn pair(a: Type, b: Type) -> Type { :record([("a", a), ("b", b)]) }

test "cycles are ordered and hashed as published" {
  it: Type = :named("It")
  expect published(:record([("fare", :named("Fare")), ("next", :optional(it))]))
    == "d68f76cf7b173f7f"
  expect published(pair(pair(it, :list(it)), pair(:list(it), it))) == "3dfb235e686b3534"
}

test "a cycle's counts and positions are published beyond one byte" {
  it: Type = :named("It")
  expect published(:record(List.filled_by(300, at => ("{at}", it)))) == "d9e35f244dc7c770"

  var ring: Type = :optional(it)
  for _ in 0..299 { ring = :list(take ring) }
  expect published(ring) == "8fc40daf50860727"
}

// Rule 2: every bit of a width and every byte of a field's name counts, wherever it is.
import typeprint { Fingerprint, Schema, Type }

// The places that a detail can be in, each of which is hashed by its own route.
type Setting = alone | behind_a_name | on_a_cycle | beside_a_cycle | in_an_unrolled_turn

fn holder(detail: Type, next: Str) -> Type { :record([("detail", detail), ("next", :named(next))]) }

// `usual` is what the rest of the schema has where the type "It" has `detail`.
fn schema_with(detail: Type, usual: Type, setting: Setting) -> Schema {
  var schema = Schema.new()
  schema.define("Detail", detail)
  schema.define("Usual", holder(usual, "Usual"))
  schema.define("Far", holder(detail, "It"))
  schema.define("It", match setting {
    :alone => detail
    :behind_a_name => :list(:named("Detail"))
    :on_a_cycle => holder(usual, "Far")
    :beside_a_cycle => :record([("detail", :named("Detail")), ("loop", :list(:named("It")))])
    :in_an_unrolled_turn => holder(detail, "Usual")
  })

  schema
}

// Each variant gets its own fingerprint, and `difference` tells it from the first one.
fn expect_all_differ(variants: [Type], setting: Setting) {
  var first = schema_with(variants[0], variants[0], setting), seen = Set<Fingerprint>()
  seen.add(first.fingerprint("It"))
  for variant in variants[1..] {
    var schema = schema_with(variant, variants[0], setting)
    expect seen.add(schema.fingerprint("It"))
    expect first.difference("It", schema, "It") is not none
  }
}

fn with_width(width: u32) -> List<Type> {
  [
    :unsigned(width),
    :signed(width),
    :float(width),
    :chars(width),
    :array(width, :text),
    :array(width, :named("It")),
  ]
}

test "every bit of a width enters into a fingerprint" {
  width = each(u32(0), 2, u32.max_value())
  widths = [width] + List.filled_by(32, bit => width ^ (1 << bit))
  expect_all_differ(widths.flat_map(other => with_width(other)), each(Setting.all))
}

fn with_name(name: Str) -> List<Type> {
  [:record([(name, :text)]), :choice([(name, :text)]), :record([(name, :named("It"))])]
}

test "every byte of a field's name enters into a fingerprint" {
  size = 70
  var names: List<Text> = ["x".repeat(size)]
  for at in 0..size {
    names.push("x".repeat(at))
    names.push("x".repeat(at) + "y" + "x".repeat(size - at - 1))
  }

  expect_all_differ(names.flat_map(name => with_name(name)), each(Setting.all))
}

test "the end of a very long name enters into a fingerprint" {
  start = "x".repeat(each(255, 256, 65_536))
  expect_all_differ(with_name("{start}kg") + with_name("{start}lb"), each(Setting.all))
}

test "names that look alike are told apart" {
  names: List<Text> = [
    "baggage_allowance_kg",
    "baggage_allowance_lb",
    "Baggage_allowance_kg",
    "baggage_allowance_kg ",
    " baggage_allowance_kg",
    "baggage_allowance_kg\0",
    "caf\u{e9}",
    "cafe\u{301}",
    "caf\u{e8}",
  ]

  expect_all_differ(names.flat_map(name => with_name(name)), each(Setting.all))
}

test "a name can't pass for two fields" {
  // But for the size in front of it, this name is the bytes between two fields' names.
  joined = "at\0\0\0\0\0\0\0\u{1}b"
  expect_all_differ(
    [
      :record([("a", :text), ("b", :text)]),
      :record([(joined, :text)]),
      :record([("at\0\0\0\0b", :text)]),
    ],
    each(Setting.all),
  )
}

test "every field of a wide record enters into a fingerprint" {
  size = 300
  variants = [-1, 0, 127, 255, 256, size - 1].map(odd => {
    Type.record(List.filled_by(size, at => (at.zero_pad(3), :chars(if at == odd { 3 } else { 2 }))))
  })

  expect_all_differ(variants, each(Setting.all))
}

test "an edit to one bit of a width, or to the end of a name, is noticed" {
  variants = with_width(2)
    + with_width(258)
    + with_width(0x8000_0002)
    + with_name("baggage_allowance_kg")
    + with_name("baggage_allowance_lb")
  for before in variants {
    for after in variants {
      var edited = schema_with(before, :text, :behind_a_name)
      var fresh = schema_with(after, :text, :behind_a_name)
      _ = edited.fingerprint("It")
      edited.define("Detail", after)
      expect edited.fingerprint("It") == fresh.fingerprint("It")
    }
  }
}

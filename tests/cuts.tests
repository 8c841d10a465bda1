// What README.md and TEXT.md say of a text that's cut short.
import random
import typeprint { Schema, Type }
import ./fare_texts { cents_line, fare_check, fare_line, rule_line }
import ./samples
import ./text_samples { airline }

test "a text with no check can be cut to another that's valid" {
  var schema = airline()
  expect schema.read_text(schema.whole_text().first_bytes(11)).is_empty()
  expect schema.broken_names("Cents") == [:undefined("uns")]
}

test "so can one whose check comes last, or doesn't reach what's cut" {
  var schema = airline()
  text = cents_line + fare_line + rule_line + "Route = Trips\n"
  expect schema.read_text((text + fare_check).trim_suffix("s\n" + fare_check)).is_empty()
  expect schema.read_text((fare_check + text).trim_suffix("ps\n")) == ["Fare"]
  expect schema.broken_names("Route") == [:undefined("Tri")]
}

test "a cut can't change the fingerprints that a check at the top reaches" (seed: u64) {
  var rng = random.new(seed)
  originals = samples.any_definitions(edit rng, samples.Spelling { widths: [1, 11] })
  var definitions = samples.with_twins(edit rng, originals, "0")

  // The last line is an alias, which a cut may turn into an alias for another type.
  definitions["Z"] = :named("T00")
  if rng.chance(0.5) { definitions["T00"] = :text }
  var ours = samples.schema_of(definitions)
  ours.define("All", :record(definitions.map((name, _) => (name, Type.named(name)))))
  text = ours.type_text("All")
  for size in [0, text.size - 1, text.size - 2] + List.filled_by(20, _ => rng.below(text.size)) {
    var theirs = Schema.new()
    checked = theirs.read_text(text.first_bytes(size)) catch _ { continue }
    if checked.is_empty() {
      expect theirs.whole_text() == ""
    } else {
      expect checked == ["All"] and theirs.fingerprints() == ours.fingerprints()
    }
  }
}

// Catches the refusal of a text, for the tests that expect one.
import typeprint { Refusal, Schema }
import ./text_samples

pub type Way = read_text | fill_gaps

// Returns why a schema refuses a text, having seen that this changes nothing.
pub fn caught(edit schema: Schema, way: Way, text: Str) -> Refusal {
  before = copy schema
  {
    match way {
      :read_text => _ = schema.read_text(text)
      :fill_gaps => _ = schema.fill_gaps(text)
    }
  } catch refusal {
    expect_alike(schema, before)
    return refusal
  }

  panic("the text was accepted")
}

// The same for the airline, once all of it has been fingerprinted.
pub fn by_airline(way: Way, text: Str) -> Refusal {
  var schema = text_samples.airline()
  _ = schema.fingerprints()
  caught(edit schema, way, text)
}

// If one had lost a hash, asking for its fingerprints would raise its count.
fn expect_alike(take first: Schema, take second: Schema) {
  expect first.whole_text() == second.whole_text()
  expect first.hashed_count() == second.hashed_count()
  found = some(first.fingerprints()) catch _ { none }
  expect found == (some(second.fingerprints()) catch _ { none })
  expect first.hashed_count() == second.hashed_count()
}

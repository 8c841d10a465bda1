// The eight bytes that partners exchange.
import sha256
import ./format
import ./identity { Identity, Writer }

pub data Fingerprint { value: u64 }

pub fn of(identity: Identity) -> Fingerprint {
  claim is_of(result, identity)

  var writer = Writer.new()
  writer.add_identity(identity)
  Fingerprint { value: writer.finish().load_be64(0) }
}

pub spec fn is_of(found: Fingerprint, identity: Identity) -> Bool {
  found.value == big_endian(sha256.sha256_of(format.mark_bytes(format.mark_of(identity)))[..8])
}

// The bytes to send. They're in the same order as the digits of the fingerprint's text.
pub fn Fingerprint.bytes(self) -> [u8; 8] {
  claim big_endian(result) == @value

  @value.be_bytes()
}

// Returns none unless there are exactly eight bytes.
pub fn Fingerprint.from_bytes(bytes: [u8]) -> Fingerprint? {
  claim (result is not none) == (bytes.size == 8)

  if bytes.size == 8 { Fingerprint { value: bytes.load_be64(0) } } else { none }
}

// A fingerprint that's sent arrives as itself, so no two are sent as the same bytes.
pub proof fn bytes_round_trip(sent: Fingerprint) {
  claim Fingerprint.from_bytes(sent.bytes()) == sent
}

pub Fingerprint is Shown {
  fn text(self) -> Text { @value.hex(16) }
}

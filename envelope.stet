// Wraps a save, so that damage and newer formats are noticed before anything in it is read.
//
// The header is a CRC-32 of all that follows it, the size of the whole, and the format's version,
// in 4, 8 and 4 bytes, least significant first. Every later format has to keep that header, or this
// one would call its saves damaged.
import crc

pub const current_version: u32 = 2
const header_size = 16

pub type Contents { pub version: u32, pub body: [u8] }

pub spec fn is_intact(wrapped: [u8]) -> Bool {
  wrapped.size >= header_size
    and wrapped.le64(4) is some(size)
    and size == wrapped.size
    and wrapped.le32(0) == crc.crc32_of(0, wrapped[4..])
}

pub spec fn version_of(wrapped: [u8]) -> Int { wrapped.le32(12) else 0 }
pub spec fn body_of(wrapped: [u8]) -> [u8] { wrapped[min(header_size, wrapped.size)..] }

spec fn holds(wrapped: [u8], version: u32, body: [u8]) -> Bool {
  is_intact(wrapped) and version_of(wrapped) == version and body_of(wrapped) == body
}

pub fn wrap(version: u32, body: [u8]) -> List<u8> {
  claim holds(result, version, body)

  var checked = List<u8>()
  checked.put_le64(u64(header_size + body.size))
  checked.put_le32(version)
  checked.extend(body)

  var wrapped = List<u8>()
  wrapped.put_le32(crc.crc32(0, checked))
  wrapped.extend(checked)
  wrapped
}

// Returns none if the bytes are damaged.
pub fn unwrap(wrapped: [u8]) -> Contents? {
  claim match result {
    some(found) => holds(wrapped, found.version, found.body)
    none => not is_intact(wrapped)
  }

  if wrapped.size < header_size { return none }
  if wrapped.le64(4) != u64(wrapped.size) { return none }
  if wrapped.le32(0) != crc.crc32(0, wrapped[4..]) { return none }
  Contents { version: try wrapped.le32(12), body: wrapped[header_size..] }
}

// **Damage.** A save that's cut short or lengthened is always noticed.
pub proof fn other_size_is_damage(shorter: [u8], longer: [u8]) {
  require shorter.size < longer.size and longer[..shorter.size] == shorter
  claim not (is_intact(shorter) and is_intact(longer))
}

// So is a change to any one byte.
pub proof fn changed_byte_is_damage(wrapped: [u8], at: Size, byte: u8) {
  require is_intact(wrapped), at < wrapped.size, byte != wrapped[at]
  claim not is_intact(wrapped.with_item_at(at, byte))

  if at >= 4 { crc.crc32_shows_change(0, wrapped[4..], at - 4, byte) }
}

// The work as bytes, for a file or the browser's copy: a heading, the work, and a checksum of both.
import bytes
import crc
import ./land/estate { Estate }
import ./land/work { Work }
import ./limits

const heading = "Terraces Follow the Water\n"

// The largest work that the limits allow takes well under this many bytes.
pub const most_bytes = 8_000_000

pub fn write(work: Work) -> List<u8> {
  claim unpack(result) is some(packed) and identical(packed, work)

  var file = concat([heading, bytes.encode(work)])
  file.put_le32(crc.crc32(0, file))
  file
}

// There's no work in a file that's damaged, isn't ours, or breaks a rule or a limit of the world.
pub fn read(file: [u8]) -> Work? {
  claim if result is some(work) { unpack(file) is some(packed) and identical(work, packed) }
  claim if result is some(work) {
    work.springs.size <= 6 and 20_000 <= work.flow <= 800_000 and work.flow % 20_000 == 0
  }

  work = try unpack(file)
  estate = Estate.of(work) catch _ { return none }
  if limits.are_kept_by(estate) { work } else { none }
}

fn unpack(file: [u8]) -> Work? {
  if file.size < 4 { return none }
  checked = file[..file.size - 4]
  if file.le32(checked.size) != crc.crc32(0, checked) { return none }
  bytes.try_decode<Work>(try checked.strip_prefix(heading))
}

// A puzzle as the part of a link that follows the #. One of the book's goes by its title, as in
// "just-suppose", and a fresh one is written out in full. Links that have been sent can't be called
// back, so whatever is read today has to go on being read.
import codec
import crc
import ./book { Level }
import ./chart
import ./offset { widest_plain }
import ./plain { Plain, Width }
import ./progress { fresh_title }
import ./puzzle { Puzzle }
import ./sight { Coordinate, Spot }

const fresh_prefix = "fresh-"

pub fn write(level: Level) -> Text {
  if level.title == fresh_title { write_fresh(level.puzzle()) } else { name_for(level.title) }
}

// Returns none unless this is exactly what `write` gives for a puzzle that can be played.
pub fn read(text: Str) -> Level? {
  code = text.strip_prefix(fresh_prefix)
    else return book.levels.first_where(level => name_for(level.title) == text)

  sent = try unpack(try codec.from_base64_exact(code, codec.base64_url_safe))
  level = try Level.of(fresh_title, chart.write(sent))
  if write(level) == text { level } else { none }
}

fn name_for(title: Str) -> Text { title.lower_ascii().replace("’", "").replace(" ", "-") }

// Without the checksum, a slip of one letter could give another puzzle.
fn write_fresh(sent: Puzzle) -> Text {
  var bytes = pack(sent)
  bytes.put_be32(crc.crc32(0, bytes))
  "{fresh_prefix}{codec.base64_url(bytes)}"
}

// After a byte for the width and one for the rows that are numbered, each row has a byte for its
// seekers, and then each has one for its children. The clues can all be counted from those.
const seekers_start = 2
const children_start = seekers_start + widest_plain
const packed_size = children_start + widest_plain

fn pack(sent: Puzzle) -> List<u8> {
  [u8(sent.plain.width), to_bits(row => sent.row_counts.get(row) is some(some(_)))].list()
    + to_rows(spot => sent.plain.seeker_at(spot) is not none)
    + to_rows(spot => sent.peek(spot))
}

fn unpack(bytes: [u8]) -> Puzzle? {
  if bytes.size < packed_size { return none }
  ground = try Plain.of(try Width.of(bytes[0]), from_rows(bytes[seekers_start..]))
  numbered_rows = List.filled_by(widest_plain, row => row).filter(row => has_bit(bytes[1], row))
  Puzzle(Frozen.of(ground), from_rows(bytes[children_start..]), numbered_rows)
}

fn to_rows(is_in: fn(Spot) -> Bool) -> List<u8> {
  List.filled_by(widest_plain, row => to_bits(column => is_in(Spot { column, row })))
}

fn from_rows(rows: [u8]) -> List<Spot> {
  plain.grid(widest_plain).filter(spot => has_bit(rows[spot.row], spot.column))
}

fn to_bits(is_set: fn(Coordinate) -> Bool) -> u8 {
  var bits: u8 = 0
  for place in 0..widest_plain {
    if is_set(place) { bits |= 1 << place }
  }

  bits
}

fn has_bit(bits: u8, place: Coordinate) -> Bool { (bits >> place) & 1 == 1 }

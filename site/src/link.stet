// A puzzle as the part of a link that follows the #. One of the book's goes by its title, as in
// "just-suppose", and a fresh one is written out in full. Links that have been sent can't be called
// back, so whatever is read today has to go on being read.
import codec
import crc
import ./book { Level }
import ./chart
import ./offset { widest_plain }
import ./plain { Plain, Width }
import ./progress { fresh_title }
import ./puzzle { Puzzle }
import ./sight { Coordinate, Spot }

part proofs/link

const fresh_prefix = "fresh-"

pub fn write(level: Level) -> Text {
  if level.title == fresh_title { write_fresh(level.puzzle()) } else { name_for(level.title) }
}

// Returns none unless this is exactly what `write` gives for a puzzle that can be played.
pub fn read(text: Str) -> Level? {
  claim if result is some(level) and text.starts_with(fresh_prefix) {
    level.title == fresh_title and write(level) == text and level.puzzle().has_one_answer()
  }

  code = text.strip_prefix(fresh_prefix)
    else return book.levels.first_where(level => name_for(level.title) == text)

  sent = try unpack(try codec.from_base64_exact(code, codec.base64_url_safe))
  level = try Level.of(fresh_title, chart.write(sent))
  if write(level) == text { level } else { none }
}

// The build follows every one of the book's links, so two titles that clash can't be released.
const do_all_come_back = book.levels.all(level => read(write(level)) == level)

pub proof fn the_books_links_open_their_own_puzzles() { claim do_all_come_back }

// A fresh puzzle's link never opens any puzzle but the one that was sent.
pub proof fn a_fresh_link_opens_no_other(sent: Level) {
  require sent.title == fresh_title
  claim if read(write(sent)) is some(opened) {
    opened.title == fresh_title
      and are_alike(opened.puzzle(), sent.puzzle())
      and have_same_counts(opened.puzzle(), sent.puzzle())
  }

  opened = read(write(sent)) else return
  no_two_share_a_link(opened.puzzle(), sent.puzzle())
  counts_follow(opened.puzzle(), sent.puzzle())
}

// They have the same size, seekers, answer and numbered rows.
spec fn are_alike(a: Puzzle, b: Puzzle) -> Bool {
  a.plain.width == b.plain.width
    and (every spot: Spot {
      (a.plain.seeker_at(spot) is none) == (b.plain.seeker_at(spot) is none)
        and a.peek(spot) == b.peek(spot)
    })
    and every row in 0..a.plain.width { (a.row_counts[row] is none) == (b.row_counts[row] is none) }
}

spec fn have_same_counts(a: Puzzle, b: Puzzle) -> Bool {
  a.total == b.total
    and (every row in 0..a.plain.width { a.row_counts.get(row) == b.row_counts.get(row) })
    and every i, one in a.plain.seekers {
      every j, other in b.plain.seekers {
        one.spot != other.spot or a.sightings[i] == b.sightings[j]
      }
    }
}

fn name_for(title: Str) -> Text { title.lower_ascii().replace("’", "").replace(" ", "-") }

fn write_fresh(sent: Puzzle) -> Text {
  claim result.size < 100

  "{fresh_prefix}{codec.base64_url(with_checksum(pack(sent)))}"
}

// Without this, a slip of one letter could give another puzzle.
fn with_checksum(take bytes: List<u8>) -> List<u8> {
  bytes.put_be32(crc.crc32(0, bytes))
  bytes
}

// After a byte for the width and one for the rows that are numbered, each row has a byte for its
// seekers, and then each has one for its children. The clues can all be counted from those.
const seekers_start = 2
const children_start = seekers_start + widest_plain
const packed_size = children_start + widest_plain

fn pack(sent: Puzzle) -> List<u8> {
  [u8(sent.plain.width), to_bits(row => sent.row_counts.get(row) is some(some(_)))].list()
    + to_rows(spot => sent.plain.seeker_at(spot) is not none)
    + to_rows(spot => sent.peek(spot))
}

fn unpack(bytes: [u8]) -> Puzzle? {
  if bytes.size < packed_size { return none }
  ground = try Plain.of(try Width.of(bytes[0]), from_rows(bytes[seekers_start..]))
  numbered_rows = List.filled_by(widest_plain, row => row).filter(row => has_bit(bytes[1], row))
  Puzzle(Frozen.of(ground), from_rows(bytes[children_start..]), numbered_rows)
}

fn to_rows(is_in: fn(Spot) -> Bool) -> List<u8> {
  List.filled_by(widest_plain, row => to_bits(column => is_in(Spot { column, row })))
}

fn from_rows(rows: [u8]) -> List<Spot> {
  plain.grid(widest_plain).filter(spot => has_bit(rows[spot.row], spot.column))
}

fn to_bits(is_set: fn(Coordinate) -> Bool) -> u8 {
  claim every place in 0..widest_plain { has_bit(result, place) == is_set(place) }

  var bits: u8 = 0
  for place in 0..widest_plain {
    if is_set(place) { bits |= 1 << place }
  }

  bits
}

fn has_bit(bits: u8, place: Coordinate) -> Bool { (bits >> place) & 1 == 1 }

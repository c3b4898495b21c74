// The slotted disk on each number wheel. It has seven tracks, each between a lamp and a sensor, and
// is divided into forty sectors. Sector 4 * d is centered on the digit d, and the three after it
// lie between that digit and the next.
//
// Both numbers are as small as they can be. Play in a carry gear puts a wheel in one of three
// sectors, and it takes a fourth to keep those apart from the next digit's three. No cycle of more
// than 26 patterns on six tracks meets the claims below.

pub module

pub const sensors_per_wheel = 7
pub const sectors_per_digit = 4
pub const sectors_per_turn = 40

// A register's sensors are handled as the bits of one u64, which has room for nine wheels.
pub const max_wheels = 9

pub type WheelCount = Int where 1 <= it <= max_wheels

// Wheel 0 is the lowest, which the water turns.
pub type Wheel = Int where 0 <= it < max_wheels
pub type Sensor = Int where 0 <= it < sensors_per_wheel
pub type Sector = Int where 0 <= it < sectors_per_turn

// A set of one wheel's tracks, in which bit s stands for the one that sensor s watches.
pub type Tracks = u8 where it < 128

pub spec fn has_track(tracks: Tracks, sensor: Sensor) -> Bool { (tracks >> sensor) & 1 == 1 }

// The tracks that have a slot in each sector. Of the cycles that a search found, this one has as
// few resting digits that look alike as any.
pub const slots: [Tracks; sectors_per_turn] = [
  0b0000111, 0b0100111, 0b1100111, 0b1100110,  // 0
  0b1100010, 0b1000010, 0b1000011, 0b1000001,  // 1
  0b1000101, 0b1001101, 0b1001111, 0b1001110,  // 2
  0b1011110, 0b0011110, 0b0011010, 0b0010010,  // 3
  0b0110010, 0b0110011, 0b1110011, 0b1110001,  // 4
  0b1110101, 0b1110100, 0b1010100, 0b1010000,  // 5
  0b1011000, 0b1001000, 0b1101000, 0b1101001,  // 6
  0b1101011, 0b0101011, 0b0101010, 0b0101110,  // 7
  0b0101100, 0b0111100, 0b0111000, 0b0111001,  // 8
  0b0011001, 0b0011101, 0b0010101, 0b0010111,  // 9
]

// One track changes at each edge, so a wheel that stops there shows one of the two sectors.
claim every a: Sector { (slots[a] ^ slots[(a + 1) % 40]).count_ones() == 1 }

// One wrong sensor can't make a sector look like any but its neighbors.
claim every a: Sector {
  every b: Sector {
    (slots[a] ^ slots[b]).count_ones() >= 2 or a == b or (a + 1) % 40 == b or (b + 1) % 40 == a
  }
}

// Nor can it make a wheel look all dark or all lit.
claim every a: Sector { 2 <= slots[a].count_ones() <= 5 }

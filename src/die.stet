// An ordinary die, and how it turns when it's tipped. North is the top of the printed page, so the
// south face is the one that looks at the player.

pub type Face = Int where 1 <= it <= 6

// The width of most dice, in millimeters.
pub const usual_die_size = 16

// Rows are counted from the top of the page.
pub table Direction | columns: Int | rows: Int {
  north             | 0            | -1
  east              | 1            | 0
  south             | 0            | 1
  west              | -1           | 0
}

// The two mirror-image arrangements. Around the corner where they meet, 1, 2 and 3 run
// counterclockwise on a right-handed die, and clockwise on a left-handed one.
pub type Hand = right | left

pub fn Hand.other(self) -> Hand {
  if self == :right { :left } else { :right }
}

// How a die sits. Opposite faces add up to 7, so three faces give the rest.
pub data Die { top: Face, south: Face, east: Face }

fn opposite(face: Face) -> Face { 7 - face }

// Returns the die after it has been tipped over one bottom edge.
pub fn Die.tipped(self, direction: Direction) -> Die {
  claim every face: Face { turns_with(self, result, direction, face) }
  claim every hand: Hand { is_real(result, hand) == is_real(self, hand) }

  match direction {
    :north => Die { top: @south, south: opposite(@top), east: @east }
    :east => Die { top: opposite(@east), south: @south, east: @top }
    :south => Die { top: opposite(@south), south: @top, east: @east }
    :west => Die { top: @east, south: @south, east: opposite(@top) }
  }
}

// 3 and 4 are opposite faces, so exchanging them turns a die into its mirror image.
pub table twin_face(face: Face) -> Face {
  3    => 4
  4    => 3
  else => face
}

pub fn Die.twin(self) -> Die {
  claim every hand: Hand { is_real(result, hand.other()) == is_real(self, hand) }

  Die { top: twin_face(@top), south: twin_face(@south), east: twin_face(@east) }
}

// Returns a die of this hand, with 1 on top and 2 facing the player.
pub fn upright(hand: Hand) -> Die {
  claim is_real(result, hand)

  Die {
    top: 1,
    south: 2,
    east: match hand {
      :right => 3
      :left => 4
    },
  }
}

// Returns none if no die can show these three faces at once.
pub fn Die.hand(self) -> Hand? {
  claim every hand: Hand { (result == hand) == is_real(self, hand) }

  // Swapping a face for its opposite mirrors the die, and so does swapping two faces.
  faces = [@top, @south, @east]
  is_mirrored = faces.count(face => face > 3) % 2 == 1
  match (min(@top, opposite(@top)), min(@south, opposite(@south)), min(@east, opposite(@east))) {
    (1, 2, 3) | (2, 3, 1) | (3, 1, 2) => if is_mirrored { :left } else { :right }
    (1, 3, 2) | (2, 1, 3) | (3, 2, 1) => if is_mirrored { :right } else { :left }
    else => none
  }
}

// What follows describes a die as a solid in space, for the claims to judge the code by.

// The axes point east, north and up.
spec data Vector { x: Int, y: Int, z: Int }

// Where the face with this number points.
spec fn normal(die: Die, face: Int) -> Vector {
  Vector { x: along(die.east, face), y: -along(die.south, face), z: along(die.top, face) }
}

spec fn along(shown: Int, face: Int) -> Int {
  if face == shown { 1 } else if face + shown == 7 { -1 } else { 0 }
}

// Whether a face has made a quarter turn about the edge that the die was tipped over: what pointed
// up now points ahead, and what pointed ahead now points down.
spec fn turns_with(before: Die, after: Die, direction: Direction, face: Int) -> Bool {
  was = normal(before, face)
  normal(after, face) == match direction {
    :north => Vector { x: was.x, y: was.z, z: -was.y }
    :south => Vector { x: was.x, y: -was.z, z: was.y }
    :east => Vector { x: was.z, y: was.y, z: -was.x }
    :west => Vector { x: -was.z, y: was.y, z: was.x }
  }
}

// Whether a die of this hand can sit like this. The triple product of the faces 1, 2 and 3 is 1 if
// they run counterclockwise, -1 if they run clockwise, and 0 if they don't meet at a corner.
pub spec fn is_real(die: Die, hand: Hand) -> Bool {
  a = normal(die, 1)
  b = normal(die, 2)
  c = normal(die, 3)
  volume =
    a.x * (b.y * c.z - b.z * c.y) - a.y * (b.x * c.z - b.z * c.x) + a.z * (b.x * c.y - b.y * c.x)
  volume == match hand {
    :right => 1
    :left => -1
  }
}

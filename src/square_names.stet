// What a player calls a square: its column's letter from the left, and its row's number from the
// top.
import ./maze { Place }

// Returns a name such as C4.
pub fn name_of(place: Place) -> Text { column_name(place.column) + row_name(place.row) }

pub fn column_name(column: Int) -> Text { "{Char(u8(column + 'A'))}" }
pub fn row_name(row: Int) -> Text { "{row + 1}" }

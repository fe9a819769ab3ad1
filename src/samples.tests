// Short ways to write the values that several modules' tests need.
import ./grid { Direction, Grid, Shape, Spot, Square }
import ./puzzle { Request }
import ./words { parse_banned_list, parse_message, parse_spelling_list }

// Rows are separated by slashes, as in "CAT/DOG".
pub fn grid_of(picture: Str) -> Grid {
  rows = picture.split('/').map(row => row.char_list())
  Grid {
    shape: Shape { width: rows[0].size, height: rows.size },
    letters: rows.flat_map(row => row),
  }
}

pub fn spot(x: Int, y: Int, direction: Direction) -> Spot {
  Spot { start: Square { x, y }, direction }
}

pub fn request_for(
  list: Str,
  banned: Str = "",
  directions: [Direction] = Direction.all,
  message: Str = "",
) -> Request {
  Request {
    words: parse_spelling_list(list),
    directions,
    banned: parse_banned_list(banned),
    message: parse_message(message),
  }
}

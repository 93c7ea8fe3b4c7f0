// Which columns the short list puts away.
import ./placings { Placing }

const far_behind = 10

// Their positions in the book. A ruled-out trick is never among them, since it has to stay visible
// with its reason.
pub fn put_away(columns: [Placing], is_on: Bool) -> List<Size> {
  if not is_on { return [] }
  winner = columns.first_where(column => column.standing == :winner) else return []

  var positions = List<Size>()
  for position, column in columns {
    if column.standing == :safe and winner.entry.total - column.entry.total >= far_behind {
      positions.push(position)
    }
  }

  positions
}

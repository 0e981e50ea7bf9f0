// A puzzle's jar, which stands on the tank's floor and has to be filled with one number.
import ../rules/honeycomb { Column, Row, rows, spot }
import ../rules/number { Number }
import ../rules/tank { Tank }

pub const cells_needed = 150

// Its sides are the columns `left` and `right`, from the row `top` down.
pub data Jar { left: Column, right: Column, top: Row, wanted: Number }

// How many of its cells hold exactly the number that's wanted.
pub fn Jar.progress(self, tank: Tank) -> Int {
  var count = 0
  for row in @top..rows {
    for column in @left + 1..@right {
      if tank.numbers[spot(column, row)] == @wanted { count += 1 }
    }
  }

  count
}

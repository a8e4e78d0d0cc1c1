// Lays out the row of house fronts behind a street, so that every sign has a shop to hang on.
import random
import ../town/place { Place }

pub type Gable = stepped | bell | pitched | corniced

// In meters. `eaves` is the height of the walls, and `shade` picks one of the street's colors.
pub data Front { left: F64, width: F64, eaves: F64, gable: Gable, shade: Int }

const shop_width = 4.6
const shade_count = 5

// The row runs on this far past the signs, which is further than the camera sees.
const overrun = 40.0

// The workshop pans to the end of a built street, wherever its signs are.
const built_end = 100.0

pub fn behind(street: Place) -> List<Front> {
  var rng = random.new(u64(street.name.size))
  var row = List<Front>()
  var left = -overrun
  for sign in street.jobs {
    shop = sign.x - shop_width / 2.0
    fill(edit row, left, shop, sign.y - 0.5, edit rng)
    fill(edit row, shop, shop + shop_width, sign.y + 1.0, edit rng)
    left = shop + shop_width
  }

  fill(edit row, left, left + overrun, 5.0, edit rng)
  if street.is_built() { fill(edit row, left + overrun, built_end, 5.0, edit rng) }
  row
}

// Fills a stretch of the street with fronts that are at least `lowest` high.
fn fill(edit row: List<Front>, left: F64, right: F64, lowest: F64, edit rng: random.Rng) {
  if right - left < 1.5 { return }

  count = ((right - left) / shop_width).round().to_int_clamped(1, 99)
  width = (right - left) / F64(count)
  for i in 0..count {
    row.push(Front {
      left: left + F64(i) * width,
      width,
      eaves: max(lowest, 4.4) + rng.float() * 1.8,
      gable: Gable.all[row.size % Gable.all.size],
      shade: row.size * 2 % shade_count,
    })
  }
}

type Near = Int where 0 <= it <= 3

fn small(form: Form, box: (Near, Near, Near, Near)) -> Piece {
  (left, width, bottom, height) = box
  flat = Piece { kind: :ice, form, left, right: left + width + 2 }
  if form == :stretch { flat } else { Piece { ..flat, bottom, top: bottom + height + 2 } }
}

// How high a piece reaches at a place along it.
fn roof(of: Piece, x: F64) -> F64 {
  share = (x - F64(of.left)) / F64(of.right - of.left)
  F64(of.bottom)
    + F64(of.top - of.bottom) * match of.form {
      :rising => share
      :falling => 1.0 - share
      :peaked => 1.0 - (2.0 * share - 1.0).abs()
      :block | :stretch => 1.0
    }
}

// This tries upright slices, where the code looks for a side that divides them.
fn share_a_slice(a: Piece, b: Piece) -> Bool {
  for slice in 100 * max(a.left, b.left)..100 * min(a.right, b.right) {
    if a.form == :stretch or b.form == :stretch { return a.form == b.form }
    x = (F64(slice) + 0.5) / 100.0
    if min(roof(a, x), roof(b, x)) > F64(max(a.bottom, b.bottom)) { return true }
  }

  false
}

test "two pieces are apart just when no place is inside both" (
  first: (Near, Near, Near, Near),
  second: (Near, Near, Near, Near),
) {
  for first_form in Form.all {
    for second_form in Form.all {
      (a, b) = (small(first_form, first), small(second_form, second))
      expect are_apart(a, b) == not share_a_slice(a, b)
    }
  }
}

test "a block may rest its corner on a slope, inside the slope's box" {
  slope = Piece { kind: :tiles, form: :falling, left: 10, right: 50, top: 20 }
  resting = Piece { kind: :crates, form: :block, left: 30, right: 40, bottom: 10, top: 20 }
  expect are_apart(slope, resting) and not are_apart(slope, Piece { ..resting, left: 29 })
}

// Why there is no placement. Each case holds the indexes of required points that no window of the
// given size can cover together.
pub type Refusal =
  | too_wide(left: Size, right: Size)
  | too_tall(low: Size, high: Size)
  | too_far_apart(first: Size, second: Size)
  | too_spread_out(first: Size, second: Size, third: Size)

pub Refusal is Shown {
  fn text(self) -> Text {
    match self {
      :too_wide(a, b) => "required points {a} and {b} span more than the rectangle's width"
      :too_tall(a, b) => "required points {a} and {b} span more than the rectangle's height"
      :too_far_apart(a, b) => "required points {a} and {b} span more than the disk's diameter"
      :too_spread_out(a, b, c) => "required points {a}, {b} and {c} need a larger disk"
    }
  }
}

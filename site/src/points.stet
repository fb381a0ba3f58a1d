// A gain or a loss of points.

pub view Signed(points: Int) {
  <strong class="signed number" class.success={points > 0} class.danger={points < 0}>
    if points > 0 { "+" } else if points < 0 { "−" }
    {points.abs().with_commas()}
  </strong>
}

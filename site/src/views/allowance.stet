import ../story { tell_glamours_left }

// How many of Master's glamours the player has left.
pub view Allowance(count: Int) {
  <strong class="allowance">{tell_glamours_left(count)}</strong>
}

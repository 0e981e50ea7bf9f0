test "Drop and Jar each have their own words for a missing number or cell" {
  expect reason_for(:no_number, :drop) == "Choose a number to drop first."
  expect reason_for(:no_number, :jar) == "Choose a number for the jar first."
  expect reason_for(:outside, :drop) == "Touch a cell of the tank to drop a number into it."
  expect reason_for(:outside, :jar) == "Touch a cell of the tank to stand a jar below it."
}

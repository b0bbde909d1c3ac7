test "every full hour is read back from its text" (hour: FullHour) {
  expect FullHour.read("{hour}") == hour
}

test "a time in any other form is refused" {
  expect FullHour.read(
    each(
      "",
      "2027-01-09",
      "2027-01-09T",
      "2027-01-09T18",
      "2027-01-09T8:00",
      "2027-01-09T+8:00",
      "2027-01-09T018:00",
      "2027-01-09T24:00",
      "2027-01-09T18:01",
      "2027-01-09T18:00:00",
      "2027-01-09T18:00Z",
      "2027-01-09T18:00+01:00",
      "2027-01-09t18:00",
      "2027-01-09 18:00",
      "2027-1-9T18:00",
      "2027-02-29T18:00",
      " 2027-01-09T18:00",
    )
  ) is none
}

// Returns a list's first dates from 1990 on, or else the mistake in it.
fn dates(list: Str, count: Size = 1) -> Text {
  var schedule = Schedule(list, 1990) catch Mistake(e) { return e.message }
  List.filled_by(count, _ => "{schedule.next_date()}").join(" ")
}

test "a name may be short or full, in capitals or not, and with a full stop or not" {
  period = each(Period.all)
  name = each(period.short.trim_suffix("."), period.full) + each("", ".")
  expect dates(each(name, name.lower_ascii(), name.upper_ascii())) == "1990:{period.short}"
  expect dates("Sep.") == "1990:Sept." and dates("Autumn") == "1990:fall"
}

test "a hyphen lists each month, even over a year's end" {
  expect dates("Nov.-Feb.", 5) == "1990:Nov. 1990:Dec. 1991:Jan. 1991:Feb. 1991:Nov."
  expect dates("May-June July/Aug. Oct.-Oct.", 5)
    == "1990:May 1990:June 1990:July/Aug. 1990:Oct. 1991:May"
}

test "the year goes up whenever a month isn't later than the one before" {
  expect dates("June", 2) == "1990:June 1991:June"
  expect dates("Dec./Jan. June", 3) == "1990:Dec./1991:Jan. 1991:June 1991:Dec./1992:Jan."
  expect dates("Jan./Mar. Feb.", 2) == "1990:Jan./Mar. 1991:Feb."
}

test "winter ends a year, unless the list begins with it" {
  expect dates("fall winter spring", 4) == "1990:fall 1990:winter 1991:spring 1991:fall"
  expect dates("winter spring fall", 4) == "1990:winter 1990:spring 1990:fall 1991:winter"
  expect dates("winter/spring fall", 3) == "1990:winter/spring 1990:fall 1991:winter/spring"
  expect dates("fall winter/spring", 3) == "1990:fall 1990:winter/1991:spring 1991:fall"
}

test "a list that isn't of months or of seasons is refused" {
  for list in ["Jan. spring", "fall/Dec.", "spring May-June"] {
    expect dates(list) == "a line is dated by months or by seasons, but not by both"
  }

  expect dates("spring-fall") == "a hyphen is only for months, so list each season"
  for list in ["", "Jan. 15", "Jan.-", "Jan./Feb./Mar.", "Jan./Feb.-June", "Jan.-July/Aug."] {
    expect dates(list).starts_with("expected a month or a season, but ")
  }
}

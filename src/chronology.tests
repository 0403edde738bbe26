fn spelled(text: Str) -> Text {
  parse(text)
    .map(time => match time {
      :years(years) => "{years}"
      :date(date) => "{date}"
    })
    .join(" ")
}

test "a date may have its year first or last" {
  for text in ["1996:Mar.", "Mar. 1996", "MARCH 1996"] { expect spelled(text) == "1996:Mar." }
  for text in ["1997:July/Aug.", "July/Aug. 1997"] { expect spelled(text) == "1997:July/Aug." }
  for text in ["1999:Dec./2000:Jan.", "Dec. 1999/Jan. 2000"] {
    expect spelled(text) == "1999:Dec./2000:Jan."
  }
}

test "a range within a year may give it once" {
  for text in ["1996:Mar.-June", "Mar.–June 1996", "March to June 1996"] {
    expect spelled(text) == "1996:Mar. 1996:June"
  }

  for text in ["1996:Jan./Feb.-July/Aug.", "Jan./Feb.-July/Aug. 1996"] {
    expect spelled(text) == "1996:Jan./Feb. 1996:July/Aug."
  }

  expect spelled("1996:Mar.-July/Aug. 1997") == "1996:Mar. 1997:July/Aug."
}

test "ends that have their own years mean in a range what they do alone, in any mix of forms" {
  forms = [
    "#", "#:July", "July #", "#:July/Aug.", "July/Aug. #", "#:July/#:Aug.", "July #/Aug. #",
    "#:Dec./2000:Jan.", "Dec. #/Jan. 2000", "#:Dec./Jan. 2000", "Dec. #/2000:Jan.",
  ]

  (start, end) = (each(forms).replace("#", "1996"), each(forms).replace("#", each("1996", "1997")))
  expect spelled("{start}{each("-", " to ")}{end}") == "{spelled(start)} {spelled(end)}"
}

test "one end may have years and the other a date" {
  expect spelled("1990/91-1996:Mar.") == "1990/1991 1996:Mar."
  expect spelled("1990-Mar. 1996") == "1990 1996:Mar."
  expect spelled("1997:July/Aug.-2001") == "1997:July/Aug. 2001"
  expect spelled("May 1996-2002/03") == "1996:May 2002/2003"
}

test "a day is refused, and so is a date whose year is in doubt" {
  days = ["Mar. 15, 1996", "15 Mar. 1996", "1996:Mar. 15", "1996:Mar.:15", "Mar. 1996-June 15"]
  for text in days { expect parse(text) fails StrayWords { .. } }
  for text in [
    "Mar.", "Mar. 1996-June", "Mar.-1996:June", "1996-June", "Mar.-1996", "Dec. 1999/Jan.",
  ] {
    expect parse(text) fails StrayWords { .. }
  }
}

import ./fixtures { journal_of }
import ./model/periodical

fn cover_text(journal: Journal, issue: Size) -> Text {
  cover = journal.cover(issue)
  years = cover.years else panic("a published issue has years")
  if cover.first == cover.last {
    "{cover.first}({years})"
  } else {
    "{cover.first}/{cover.last}({years})"
  }
}

// Lists the issues of a journal whose history has these lines, or else gives the mistake in them.
fn published(lines: Str) -> Text {
  list_issues("journal J A Title\n{lines}") catch e { e.message }
}

fn list_issues(text: Str) -> Text {
  journal = journal_of(text)
  List.filled_by(journal.issue_count(), issue => cover_text(journal, issue)).join(" ")
}

test "the frequency may change, and the numbering may restart" {
  expect published("v.1 (1990) semiannual\nv.2 (1991) annual\nn.s. v.1 (1995) 1 issue")
    == "v.1:no.1(1990) v.1:no.2(1990) v.2:no.1(1991) n.s. v.1:no.1(1995)"
}

test "years are shared among the volumes" {
  expect published("v.1-2 (1990/91-1991/92) annual") == "v.1:no.1(1990/1991) v.2:no.1(1991/1992)"
  expect published("v.1-2 (1990-1993) 1 issue") == "v.1:no.1(1990/1991) v.2:no.1(1992/1993)"
  expect published("v.1-4 (1990-1991) 1 issue")
    == "v.1:no.1(1990) v.2:no.1(1990) v.3:no.1(1991) v.4:no.1(1991)"
}

test "issue numbers may run on from volume to volume" {
  expect published("v.3-4 (1990-1991) semiannual, numbered from 5")
    == "v.3:no.5(1990) v.3:no.6(1990) v.4:no.7(1991) v.4:no.8(1991)"
}

test "combined and unpublished issues" {
  expect published("v.1-2 (1990-1991) 3 issues, combining 1/2\nv.1:no.3 unpublished")
    == "v.1:no.1/v.1:no.2(1990) v.2:no.1/v.2:no.2(1991) v.2:no.3(1991)"
  expect published("v.1-2 (1990-1991) annual\nv.1:no.1/v.2:no.1 combined")
    == "v.1:no.1/v.2:no.1(1990/1991)"
  expect published("v.1 (1990) annual\nv.2-8 unpublished\nv.9/10 (1991) annual")
    == "v.1:no.1(1990) v.9/10:no.1(1991)"
}

// The numbers 1 to 8, in two volumes, were meant to come out as 1/2, 3, 4/6, 7 and 8.
const with_combined = """
  v.1-2 (1990-1991) quarterly, numbered from 1
  v.1:no.1/2, v.1:no.4/v.2:no.6 combined
  """

test "a range is unpublished just if it has the whole of each issue that it touches" {
  var lines: Text = with_combined, left = published(with_combined).words().map(cover => "{cover}")
  var issues: List<List<Int>> = [[1, 2], [3], [4, 5, 6], [7], [8]]
  for _ in 0..2 {
    first = each(1..=8)
    last = each(first..=8)
    lines += "\nv.{(first + 3) / 4}:no.{first}-v.{(last + 3) / 4}:no.{last} unpublished"
    within = issues.filter(numbers => numbers.all(number => first <= number <= last))
    if within.sum(numbers => numbers.size) != last + 1 - first {
      expect published(lines).ends_with("already combined or unpublished")
      return
    }

    for numbers in within {
      at = issues.find(numbers) else panic("it's one of the issues")
      issues.remove(at)
      left.remove(at)
    }

    expect published(lines) == left.join(" ")
  }
}

test "one range has to cover a combined issue, which can't then be combined again" {
  expect published("{with_combined}\nv.1-2 unpublished") == ""
  lines = each(
    "v.1:no.1, v.1:no.2 unpublished",
    "v.1, v.2 unpublished",
    "v.2:no.5/6 unpublished",
    "v.1:no.1/2 unpublished\nv.1:no.1/2 combined",
    "v.1:no.1/2 unpublished\nv.1:no.2/3 combined",
    "v.1:no.1/3 combined",
  )

  expect published("{with_combined}\n{lines}").ends_with("already combined or unpublished")
}

test "a history that's incomplete or contradicts itself is refused" {
  expect published("v.1 (1990) annual\nv.3 (1992) annual") == "h:3: v.3 doesn't follow v.1"
  expect published("v.1 (1990) annual\nn.s. v.1 (1991) annual\nv.2 (1992) annual")
    == "h:4: v.2 is in a series that has ended"
  expect published("ser.1 v.1 (1990) annual\nser.2 v.1 (1991) annual\nser.1 v.2-3 (1992-93) annual")
    == "h:4: ser.1 v.2 is in a series that has ended"
  expect published("n.s. v.1 (1990) annual\nv.1 (1991) annual")
    == "h:3: v.1 is in a series that has ended"
  expect published("v.1 (1990) 2 issues so far\nv.2 (1991) annual")
    == "h:3: v.1 is marked 'so far', so no volume can follow it"
  expect published("v.1-4 (1990-1991) monthly")
    == "h:2: this isn't one volume a year, so give each volume's issues, as in '6 issues'"
  expect published("v.1-3 (1990-1991) 6 issues")
    == "h:2: 3 volumes don't fit evenly in 1990-1991, so list them separately"
  expect published("v.1-3 monthly") == "h:2: expected a line such as 'v.1-6 (1990-1995) quarterly'"
  expect published("v.1 (1990) quarterly\nv.1:no.1/2-3/4 combined")
    == "h:3: write a combined issue as v.7:no.3/4"
  expect published("v.1 (1990) annual\nn.s. v.1 (1991) annual\nv.1:no.1/n.s. v.1:no.1 combined")
    == "h:4: a combined issue can't be in two series"
  expect published("journal J") == "h:2: the journal J already has a history"
}

test "an exception in a drawn history is refused if any of its years is wrong" (_run: u64) {
  drawn = periodical.draw("J").history
  _ = list_issues(drawn)
  for line in drawn.lines() {
    if not line.contains(":no.") { continue }
    for word in line.split_in(ascii_set("(/-)")) {
      year = word.to_int() else continue

      // An issue's years are at most six, in three volumes, so these are outside them.
      for wrong in [year - 6, year + 6] {
        misdated = drawn.replace("\n{line}\n", "\n{line.replace(word, "{wrong}")}\n")
        expect list_issues(misdated) fails Mistake { .. }
      }
    }
  }
}

fn year_text(year: Int, is_split: Bool) -> Text {
  if is_split { "{year}/{year + 1}" } else { "{year}" }
}

test "a line of volumes that's accepted agrees with its own years" {
  (count, last) = (each(1..=12), each(1990..=1996))
  range = "v.1-{count} ({year_text(1990, each(false, true))}-{year_text(last, each(false, true))})"
  journal = journal_of("journal J\n{range} 1 issue") catch _ { return }
  expect journal.locate(citation.parse(range, lone => journal.numbering_of(lone))[0]).length()
    == count
}

test "the same number of volumes in every year is accepted, whether or not years are split" {
  (each_year, years, is_split) = (each(1..=4), each(1..=6), each(false, true))
  dates = "{year_text(1990, is_split)}-{year_text(1989 + years, is_split)}"
  expect published("v.1-{each_year * years} ({dates}) 1 issue")
    == List
      .filled_by(each_year * years, at => {
        "v.{at + 1}:no.1({year_text(1990 + at / each_year, is_split)})"
      })
      .join(" ")
}

test "a double volume with two captions isn't taken for two volumes" {
  expect published("v.6/v.7 (1995) 2 issues") == "h:2: write a double volume as v.6/7"
}

test "wherever a line of volumes has a slash, it's one volume or it's refused" {
  double = "{each("v.", "vol. ", "volume ")}6/{each("", "v.", "vol. ", "o.s. v.", "n.s. v.")}7"
  line = "{each("", "v.5-")}{double}{each("", "-v.8", "-v.8/v.9")} (1995) 1 issue"
  issues = list_issues("journal J\n{line}") catch _ { return }
  expect issues.words().has("v.6/7:no.1(1995)")
}

test "a series may begin with a skipped volume" {
  expect published("v.1 (1990) annual\nn.s. v.1 unpublished\nn.s. v.2 (1991) annual")
    == "v.1:no.1(1990) n.s. v.2:no.1(1991)"
}

test "an unpublished volume alone doesn't make a series" {
  expect published("n.s. v.1-4 (1990-1993) annual\nser.2 v.3 unpublished")
    == "journal J: ser.2 v.3 is unpublished, but its series has no other volumes"
}

fn issue_count(lines: Str) -> Int { journal_of("journal J\n{lines}").issue_count() }

test "a count that no journal could have is refused" {
  expect issue_count("v.1 (1990) 1990199 issues") fails Mistake {
    message: "h:2: a journal can't have more than 1,000,000 volumes or issue numbers",
  }
}

test "a journal may have exactly the most numbers that are allowed" {
  full = "v.1-2 (1990-1991) 500000 issues"
  expect issue_count(full) == 1_000_000
  expect issue_count("{full}\nv.3 (1992) annual") fails Mistake { .. }
}

// Lists each issue's date, or a hyphen if it has none.
fn dates(lines: Str) -> Text {
  journal = journal_of("journal J\n{lines}")
  List
    .filled_by(journal.issue_count(), issue => journal.cover(issue).opening_date?.text() else "-")
    .join(" ")
}

test "a list runs on through a line's volumes, and past its unpublished numbers" {
  expect dates("v.1-4 (1993-1994) 2 issues, dated Jan. Apr. July Oct.\nv.2-v.3:no.1 unpublished")
    == "1993:Jan. 1993:Apr. 1994:Apr. 1994:July 1994:Oct."
  expect dates("v.1 (1990) annual\nv.2 (1991) 2 issues so far, dated Jan.-Dec., numbered from 9")
    == "- 1991:Jan. 1991:Feb."
}

test "a combined issue shows the first and last dates that its numbers have" {
  expect dates("v.1 (1990) 3 issues, dated Jan./Feb. Mar. Apr./May, combining 1/3")
    == "1990:Jan./May"
  volumes = "v.1 (1990) annual\nv.2 (1991) annual, dated May\nv.3 (1992) semiannual"
  expect dates("{volumes}\nv.1:no.1/v.3:no.1 combined") == "1991:May -"
}

test "a date outside its volume's years is refused, and so is a second list" {
  expect published("v.2-3 (1990-1991) 10 issues, dated Sept.-June")
    == "h:2: v.2:no.5 would be dated 1991:Jan., but its volume is from 1990"
  expect published("v.1-2 (1990-1991) quarterly, dated Jan.-Dec.")
    == "h:2: v.2:no.1 would be dated 1990:May, but its volume is from 1991"
  expect published("v.1 (9999) annual, dated Dec./Jan.")
    == "h:2: v.1:no.1 would be dated 9999:Dec./10000:Jan., but its volume is from 9999"
  expect published("v.1 (1990) annual, dated May, dated June")
    == "h:2: a line can have only one 'dated' list"
}

test "an exception's dates have to be right, and a line of volumes has only years" {
  volumes = "v.1-2 (1990-1991) semiannual, dated May Nov."
  expect dates("{volumes}\nv.1:no.1/2 (May/Nov. 1990) combined\nv.2 (1991:May-Nov.) unpublished")
    == "1990:May/Nov."
  expect published("{volumes}\nv.1:no.1 (Nov. 1990) unpublished")
    == "h:3: v.1:no.1 is dated 1990:May, not 1990:Nov."
  expect published("{volumes}\nv.1:no.1/2 (May/June 1990) combined")
    == "h:3: v.1:no.1 is dated 1990:May/Nov., not 1990:May/June"
  for range in ["v.1-2 (1990-May 1991)", "v.1 (May 1990)", "v.1 (1990-June 1990)-v.2 (1991)"] {
    expect published("{range} annual, dated May")
      == "h:2: a line of volumes has years in its parentheses, and its dates after 'dated'"
  }
}

test "a date can't stand alone in a history" {
  expect published("v.1 (1990) semiannual, dated May Nov.\nMay 1990 unpublished")
    == "h:3: a history names an issue by its number, and not as 1990:May"
}

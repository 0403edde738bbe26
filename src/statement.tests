import ./fixtures { journal_of }
import ./pictures { pictured }

// Its issues are:  v.1 1 2 3 | v.2 1 2/3 | v.3 2 3/ | v.4 /1 2 3 | n.s. v.1 1 2 | v.3/4 1 2 | v.5 1
const sample_history = """
  journal J
  v.1-4 (1990-1993) 3 issues
  v.2:no.2/3, v.3:no.3/v.4:no.1 combined
  v.3:no.1 unpublished
  n.s. v.1 (2000) semiannual
  n.s. v.2 unpublished
  n.s. v.3/4 (2001/02) semiannual
  n.s. v.5 (2003) 1 issue so far
  """

fn sample() -> Journal { journal_of(sample_history) }

pub fn complaint(text: Str, journal: Journal = sample()) -> Text {
  _ = expand(text, journal) catch e { return e.message }
  "accepted {text}"
}

test "a statement expands to published issues" {
  expect expand("none", sample()) == pictured("... .. .. .. .. .. .")
  expect expand("volumes 1 to 3, lacking issue 2 of volume 1", sample())
    == pictured("#.# ## ## .. .. .. .")
  expect expand("v.1 [a]; n.s. v.1-4 [b]", sample()) == pictured("aaa .. .. .. bb bb .")
  expect expand("v.4:no.3-n.s. v.1:no.1", sample()) == pictured("... .. .. .# #. .. .")
}

test "an issue that two volumes share is in both" {
  expect expand("v.3", sample()) == pictured("... .. ## .. .. .. .")
  expect expand("v.4", sample()) == pictured("... .. .# ## .. .. .")
}

test "a note may be added to part of a range, and doesn't bring back what's lacking" {
  expect expand("v.1-2, lacking v.1:no.2; v.1 [a]", sample()) == pictured("a.a ## .. .. .. .. .")
}

test "to lack an unpublished issue is to lack nothing" {
  expect expand("v.1-4, lacking v.3:no.1", sample()) == expand("v.1-4", sample())
}

test "a combined issue that never came out may be lacking or end a range, but isn't held" {
  journal = journal_of("{sample_history}\nv.2, v.3:no.3/v.4:no.1 unpublished")
  expect expand("v.1-4, lacking v.2:no.2/3, v.3:no.3/v.4:no.1 (1992/1993)", journal)
    == pictured("### # ## .. .. .")
  expect expand("v.2:no.2/3-v.3:no.3/v.4:no.1", journal) == pictured("... # .. .. .. .")
  expect expand("v.2:no.2/3", journal) fails Mistake { message: "v.2:no.2 was never published" }
  expect expand("v.1-4, lacking v.2:no.1/2", journal) fails Mistake {
    message: "the history doesn't combine v.2:no.1 with v.2:no.2",
  }
}

test "a statement whose meaning is in doubt is refused" {
  expect complaint("v.3:no.1") == "v.3:no.1 was never published"
  expect complaint("v.1-2, lacking v.1:no.2, v.4")
    == "v.4 is lacking, but isn't within the ranges before it"
  expect complaint("v.1-4, lacking v.1:no.2; v.2")
    == "v.2 is listed twice (if it's lacking, put a comma before it)"
  expect complaint("v.1-4, lacking v.2 [annex]") == "v.2 is lacking, so it can't have a note"
}

test "'lacking' doesn't quietly cancel a range that's said to be held" {
  text = each("v.1-4, lacking v.2; v.2:no.1 [torn]", "v.1-4, v.2:no.1 [torn], lacking v.2")
  expect complaint(text) == "the note [torn] is only on issues that are lacking"
  expect complaint("v.1-2, lacking v.2; v.2-4")
    == "v.2 is listed twice (if it's lacking, put a comma before it)"
}

// Of its six issues, the second is in two volumes, the third in three, and the others in one.
const sharing_history = """
  journal J
  v.1-4 (1990-1993) semiannual
  v.5/6 (1994) 3 issues, combining 1/2
  v.1:no.2/v.2:no.1, v.2:no.2/v.4:no.1 combined
  """

// Returns every range of that journal's issues, with their positions.
fn sharing_ranges() -> List<(Text, List<Int>)> {
  issues = ["v.1:no.1", "v.2:no.1", "v.3", "v.4:no.2", "v.5/6:no.1/2", "v.5/6:no.3"]
  var ranges = List<(Text, List<Int>)>()
  for first in 0..issues.size {
    for last in first..issues.size {
      positions: List<Int> = List.filled_by(last + 1 - first, offset => first + offset)
      ranges.push(("{issues[first]}-{issues[last]}", positions))
    }
  }

  ranges
}

test "a range after 'lacking' is read if it adds an issue, and repeats only shared ones" {
  (journal, ranges) = (journal_of(sharing_history), sharing_ranges())
  for (gap, lacking) in ranges {
    for (other, listed) in ranges {
      for (later, added) in ranges {
        text = "{gap}, {other}, lacking {gap}; {later}"
        repeated = added.filter(issue => lacking.has(issue) or listed.has(issue))
        if repeated != added and repeated.all(issue => issue is 1 | 2) {
          for issue, entry in expand(text, journal) {
            expect (entry is not none) == ((listed + added).has(issue) and not lacking.has(issue))
          }
        } else {
          expect expand(text, journal) fails Mistake { .. }
        }
      }
    }
  }
}

fn written(picture: Str, house_style: Str = "compact") -> Text {
  compress(pictured(picture), sample(), style.parse(house_style))
}

test "the same holdings, in each style" {
  picture = "#.# ## ## ## #. .. ."
  expect written(picture) == "v.1:no.1,v.1:no.3-v.4; n.s. v.1:no.1"
  expect written(picture, "compact, lacking") == "v.1-4, lacking v.1:no.2; n.s. v.1:no.1"
  expect written(picture, "abbreviated, years")
    == "vol. 1 no. 1 (1990), vol. 1 no. 3-vol. 4 (1990-1993); new ser. vol. 1 no. 1 (2000)"
  expect written(picture, "prose, lacking")
    == "volumes 1 to 4, lacking issue 2 of volume 1; new series, issue 1 of volume 1"
}

test "what was never published is no gap" {
  house_style = each("compact", "compact, lacking")
  expect written("### ## ## ## ## ## .", house_style) == "v.1-4; n.s. v.1-3/4"
  expect written("... .. ## .. .. .. .", house_style) == "v.3"
}

test "a combined issue is written whole" {
  expect written("... .# .# .. .. .. .") == "v.2:no.2/3,v.3:no.3/v.4:no.1"
  expect written("##. .# .# ## .. .. .", "prose")
    == "issues 1 to 2 of volume 1, issue 2/3 of volume 2, volume 4"
}

test "ranges split around notes" {
  expect written("aba aa ## ## .. .. .") == "v.1:no.1 [a],v.1:no.2 [b],v.1:no.3-v.2 [a],v.3-4"
}

test "a volume that's still coming out is never written as whole" {
  expect written("... .. .. .. .. ## #") == "n.s. v.3/4-v.5:no.1"
}

test "an empty shelf" { expect written("... .. .. .. .. .. .") == "none" }

test "a volume that came out late reads back with its years" {
  text = "journal J\nv.1 (1995) annual\nv.2 (1990) 2 issues\nv.1:no.1/v.2:no.1 combined"
  expect compress(pictured("##"), journal_of(text), style.parse("compact, years"))
    == "v.1-2 (1995-1990)"
}

test "the read-back check notices a wrong issue, a wrong note and nonsense" {
  held = pictured("aaa .. .. .. .. .. .")
  expect expands_to("v.1 [a]", sample(), held)
  expect not expands_to(each("v.1", "v.1 [b]", "v.1 [a] [b]", "v.1-2 [a]", "v."), sample(), held)
}

test "every set of the sample's issues reads back the same, in every style" {
  set_time_limit(120s)
  journal = sample()
  house_style = Style {
    wording: each(style.Wording.all),
    lists_lacking: each(false, true),
    shows_years: each(false, true),
  }

  for bits in 0..(1 << journal.issue_count()) {
    held = pictured(bits.to_radix(2, journal.issue_count()).replace("0", ".").replace("1", "#"))
    expect expand(compress(held, journal, house_style), journal) == held
  }
}

test "an unknown style is refused" {
  expect style.parse(each("", "terse", "prose, months")) fails Mistake { .. }
}

test "a statement with any one slip is refused, or else can be written again" {
  journal = sample()
  valid = each(
    "v.1(1990)-v.2:no.2/3 [a],v.3:no.3/v.4:no.1-3; n.s. v.1-3/4 (2000-2001/02), lacking v.1:no.2",
    "issues 1 to 2 of volume 1, volumes 2 to 4; new series, issue 2 of volume 3/4",
  )

  slip = each("", "0", "2", "5", "-", "/", ",", ";", ":", "[", "]", "(", ")", " ", "é")
  for at in 0..valid.size {
    held = expand("{valid[..at]}{slip}{valid[at + 1..]}", journal) catch _ { continue }
    expect expands_to(compress(held, journal, style.parse("prose, lacking, years")), journal, held)
  }
}

test "a history with any one slip is refused, or else its issues can be written" {
  slip = each("", "0", "2", "9", "-", "/", ",", ";", ":", "(", ")", " ", "\n", "#")
  for at in 0..sample_history.size {
    text = "{sample_history[..at]}{slip}{sample_history[at + 1..]}"
    journal = journal_of(text) catch _ { continue }
    for pattern in ["#", "#.", "a#"] {
      held = pictured(pattern.repeat(journal.issue_count()).first_bytes(journal.issue_count()))
      expect expands_to(compress(held, journal, style.parse("compact, years")), journal, held)
    }
  }
}

// The sample's issues, with dates:
//   v.1 Jan. May Sept. 1990 | v.2 Jan. May/Sept. 1991 | v.3 May Sept./ 1992 | v.4 /Jan. May Sept. 1993
//   n.s. v.1 undated | v.3/4 fall/winter 2001, spring/summer 2002 | v.5 Jan./Mar. 2003
const dated_history = sample_history
  .replace("3 issues", "3 issues, dated Jan. May Sept.")
  .replace("02) semiannual", "02) semiannual, dated fall/winter spring/summer")
  .replace("so far", "so far, dated Jan./Mar.")

// Returns what a statement means, by numbers alone, or else the mistake in it.
fn by_number(text: Str, published: Str = dated_history) -> Text {
  journal = journal_of(published)
  held = expand(text, journal) catch e { return e.message }
  compress(held, journal, Style { wording: :compact })
}

test "a date in parentheses may be any that the issue at its end has" {
  expect by_number("v.1:no.2(1990:May)-v.2:no.1(1991:Jan.)") == "v.1:no.2-v.2:no.1"
  expect by_number("v.1:no.2-3 (May-Sept. 1990)") == "v.1:no.2-3"
  expect by_number("v.2:no.2 (Sept. 1991), v.2:no.2/3 (1991:May/Sept.)") == "v.2:no.2/3"
  expect by_number("v.3:no.3 (1993:Jan.)") == "v.3:no.3/v.4:no.1"
  expect by_number("v.3:no.1-2 (1992:Jan.-May)") == "v.3:no.2"
  expect by_number("n.s. v.1-v.3:no.1 (2000-winter 2001)") == "n.s. v.1-v.3/4:no.1"
}

test "any other date in parentheses is refused" {
  expect by_number("v.1:no.2 (1991:May)") == "v.1:no.2 is dated 1990:May, not 1991:May"
  expect by_number("v.1:no.1-2 (1990:Jan.)") == "v.1:no.2 is dated 1990:May, not 1990:Jan."
  expect by_number("v.1:no.1-2 (Jan./May 1990)") == "v.1:no.1 is dated 1990:Jan., not 1990:Jan./May"
  expect by_number("v.3:no.1-2 (1992:May)") == "v.3:no.1 is dated 1992:Jan., not 1992:May"
  expect by_number("n.s. v.5 (Feb. 2003)")
    == "the first issue of n.s. v.5 is dated 2003:Jan./Mar., not 2003:Feb."
  expect by_number("n.s. v.1:no.1 (May 2000)")
    == "the history doesn't date n.s. v.1:no.1, so it isn't 2000:May"
}

test "a whole volume's dates are those of its first and last published issues" {
  expect by_number("v.3 (1992:May-1993:Jan.), v.4 (1992:Sept.-1993:Sept.)") == "v.3-4"
  expect by_number("v.1 (1990:Jan.)-v.2 (1991:Sept.)") == "v.1-2"
  expect by_number("v.1 (1990:Jan.-Sept.)-v.2 (1991:Jan.-Sept.)") == "v.1-2"
  expect by_number("v.3 (1992:Jan.-Sept.)")
    == "the first issue of v.3 is dated 1992:May, not 1992:Jan."
  expect by_number("v.1 (1990:Jan.)") == "the last issue of v.1 is dated 1990:Sept., not 1990:Jan."
  expect by_number("v.1 (1990:Jan.-May)-v.2")
    == "the last issue of v.1 is dated 1990:Sept., not 1990:May"
  expect by_number("v.1 (1990)-v.4 (1993:May-Sept.)")
    == "the first issue of v.4 is dated 1992:Sept./1993:Jan., not 1993:May"
  expect by_number("v.1-2 (1990-Sept. 1991)", "{dated_history}\nv.2 unpublished")
    == "v.2 was never published, so it has no dates"
}

fn written_with_dates(picture: Str, house_style: Str) -> Text {
  compress(pictured(picture), journal_of(dated_history), style.parse(house_style))
}

test "single and double dates, in each style" {
  picture = ".#. .# .# .. .. #. ."
  expect written_with_dates(picture, "compact, dates")
    == "v.1:no.2 (1990:May),v.2:no.2/3 (1991:May/Sept.),v.3:no.3/v.4:no.1 (1992:Sept./1993:Jan.)"
      + "; n.s. v.3/4:no.1 (2001:fall/winter)"
  expect written_with_dates("#.. .# .# .. .. .. .", "abbreviated, dates")
    == "vol. 1 no. 1 (Jan. 1990), vol. 2 no. 2/3 (May/Sept. 1991), "
      + "vol. 3 no. 3/vol. 4 no. 1 (Sept. 1992/Jan. 1993)"
  expect written_with_dates("#.. .# .. .. .. .. .", "prose, dates, years")
    == "issue 1 of volume 1 (January 1990), issue 2/3 of volume 2 (May/September 1991)"
  expect written_with_dates(picture, "compact, years") == written(picture, "compact, years")
}

test "both ends are written in full, and a whole volume or an undated issue shows its years" {
  expect written_with_dates("##. .# ## ## .# ## #", "compact, dates")
    == "v.1:no.1-2 (1990:Jan.-1990:May),v.2:no.2/3-v.4 (1991:May/Sept.-1993)"
      + "; n.s. v.1:no.2-v.5:no.1 (2000-2003:Jan./Mar.)"
}

test "an issue whose dates run backward, from one line to the next, reads back" {
  journal = journal_of("""
    journal J
    v.1 (1990) semiannual, dated June Dec.
    v.2 (1989) semiannual, dated spring fall
    v.1:no.2/v.2:no.1 combined
    """)
  expect compress(pictured(".#."), journal, style.parse("abbreviated, dates"))
    == "vol. 1 no. 2/vol. 2 no. 1 (Dec. 1990/spring 1989)"
}

test "a date may stand in place of a number" {
  expect by_number("May 1990-Jan. 1991 [a], 1993:Jan.") == "v.1:no.2-v.2:no.1 [a],v.3:no.3/v.4:no.1"
  expect by_number("1990:Jan.-May, May-Sept. 1993 (1993)") == "v.1:no.1-2,v.4:no.2-3"
  expect by_number("v.1:no.3-1991:Jan., Sept. 1993-n.s. v.1")
    == "v.1:no.3-v.2:no.1,v.4:no.3; n.s. v.1"
  expect by_number("May/Sept. 1991, Sept. 1992/Jan. 1993") == "v.2:no.2/3,v.3:no.3/v.4:no.1"
  for text in ["Jan. 2003", "Mar. 2003", "2003:Jan./Mar."] {
    expect by_number(text) == "n.s. v.5:no.1"
  }
}

test "every rule applies to a date as it does to its number" {
  expect by_number("v.1-4, lacking Jan. 1992") == "v.1-4"
  expect by_number("Jan.-May 1992") == "v.3:no.2"
  expect by_number("v.1-4, lacking May/Sept. 1991", "{dated_history}\nv.2 unpublished") == "v.1-4"
  expect by_number("Jan. 1992") == "v.3:no.1 was never published"
  expect by_number("Sept.-Jan. 1990") == "v.1:no.1 comes before v.1:no.3"
  expect by_number("v.1, lacking Jan. 1991")
    == "v.2:no.1 is lacking, but isn't within the ranges before it"
  expect by_number("v.1-4, lacking v.2; May 1990").starts_with("v.1:no.2 is listed twice")
  expect by_number("May 1990-").starts_with("the range from 1990:May is open")
}

test "a date leaves the series in force, and passes on neither a caption nor its year" {
  expect by_number("Jan. 2003, v.1") == "v.1; n.s. v.5:no.1"
  expect by_number("n.s. v.3, May 1990, v.1") == "v.1:no.2; n.s. v.1-3/4"
  for text in ["v.2, May 1990, 3", "v.1:no.1, May 1990-3", "v.1-1990:May, 3"] {
    expect by_number(text) == "expected a volume, such as v.7, but found '3'"
  }

  expect by_number("v.2:no.1, May 1990, no.3") == "an issue needs its volume, as in v.7:no.3"
  expect by_number("1990:Jan., May") == "May needs its year"
  expect by_number("May 3, 1990") == "3 isn't a year (a date can't have a day)"
}

test "a year before a colon reaches the other end of its own range, and no further" {
  expect by_number("1990:Jan. (1990)-May") == "v.1:no.1-2"
  expect by_number("1992:Sept./Jan. 1993-Sept.") == "v.3:no.3/v.4:no.1"
  expect by_number("1992:Sept./1993:Jan.-Sept.") == "v.4"
  expect by_number("1990:Jan.{each("; ", " lacking ", ", v.1-")}May") == "May needs its year"
}

test "a date is refused unless one issue has all of it" {
  for date in ["1990:Feb.", "1990:Jan./May", "2003:Feb.", "2003:Jan./Feb.", "2000:May"] {
    expect by_number(date) == "the history has no issue dated {date}"
  }

  expect by_number("v.1-4, lacking Jan./May 1990", "{dated_history}\nv.1 unpublished")
    == "the history has no issue dated 1990:Jan./May"
}

test "a date that one combined issue has twice takes in both its numbers" {
  published = """
    journal J
    v.1 (1990) semiannual, dated May June
    v.2 (1990) semiannual, dated June July
    v.1:no.2/v.2:no.1 combined
    """
  for text in ["June 1990", "v.2-June 1990", "June 1990-v.1"] {
    expect by_number(text, published) == "v.1:no.2/v.2:no.1"
  }
}

test "dating a series that took over in midyear doesn't add its issues to a statement" {
  ceased = "journal J\nv.1 (1990) monthly, dated Jan.-Dec.\nv.1:no.7-12 unpublished\nn.s. v.1 (1990) 6 issues"
  expect by_number("Jan.-Dec. 1990", ceased) == "v.1"

  both = "{ceased}, dated July-Dec."
  expect by_number("Dec. 1990", both) == "n.s. v.1:no.6"
  for text in ["Jan.-Dec. 1990", "v.1-n.s. v.1, lacking Dec. 1990"] {
    expect by_number(text, both)
      == "1990:Dec. could be v.1:no.12 or n.s. v.1:no.6, so give its number"
  }
}

test "a statement with dates and any one slip is refused, or else can be written again" {
  journal = journal_of(dated_history)
  valid =
    "1990:May-Sept. [a],v.2(Jan.-May/Sept. 1991),Sept. 1992/Jan. 1993-fall 2001, lacking May 1993"
  slip = each("", "0", "2", "-", "/", ",", ";", ":", "(", ")", " ", ".", " May ")
  for at in 0..valid.size {
    held = expand("{valid[..at]}{slip}{valid[at + 1..]}", journal) catch _ { continue }
    expect expands_to(compress(held, journal, style.parse("prose, lacking, dates")), journal, held)
  }
}

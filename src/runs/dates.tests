// Runs that read and write cover dates.
import server/scenarios
import ./harness {
  Layout, apply, check_refusal, check_rewrite, dated_estuary, expand, mar_file, quay_file,
}

const monthly = "v.7-12 (1996-2001) monthly, combining 7/8, dated Jan.-Dec."
const sharing_monthly = "{monthly}\nv.10:no.12/v.11:no.1 combined"
const first_issue_only = mar_file("J: v.1:no.1", "compact, dates")

fn volume_or_issue(date: Str, volume: Str, issue: Str) -> Text {
  "'{volume}, {date}' could mean just {issue} or all of {volume}, so give the issue by its number"
}

test "issues are checked in by their cover dates" with scenarios {
  check_rewrite(
    "compact, dates",
    before: "v.1:no.1(1990:spring)-v.7:no.2(1996:Feb.)",
    after: "v.1-v.7:no.3 (1990-1996:Mar.),v.7:no.5-7/8 (1996:May-1996:July/Aug.)",
    arrives: "Mar. 1996\nMAR J: May-July 1996",
    published: dated_estuary,
  )
}

test "issues are withdrawn by their cover dates" with scenarios {
  check_rewrite(
    "prose, lacking, dates",
    before: "volumes 1 to 12 [annex]",
    after: "volumes 1 to 12 (1990-2001) [annex], lacking "
      + "issues 2 to 4 of volume 4 (summer 1993-winter 1993), "
      + "issue 12 of volume 10/issue 1 of volume 11 (December 1999/January 2000)",
    withdrawn: "summer 1993-winter 1993\nMAR J: january 2000",
    published: dated_estuary,
    warnings: "out:2: warning: shared with a volume that's kept: "
      + "v.10:no.12/v.11:no.1 (1999:Dec./2000:Jan.)\n",
  )
}

test "a cover date finds its issue in any series" with scenarios {
  check_rewrite(
    "abbreviated, dates",
    before: "vol. 12",
    after: "vol. 1 (1990), vol. 12 (2001); new ser. "
      + "vol. 1 nos. 3-6 (Nov. 2002-Feb. 2003) [torn], vol. 3 no. 1 (Jan./Feb. 2005)",
    arrives: "Nov. 2002-Feb. 2003 [torn], Feb 2005, v.1",
    published: dated_estuary,
  )
}

test "a style without 'dates' reads them, but writes years" with scenarios {
  check_rewrite(
    "compact, years",
    before: "v.1-12, lacking fall 1993, Mar. 1996",
    after: "v.1-v.7:no.2 (1990-1996),v.7:no.4-v.12 (1996-2001); n.s. v.1:no.5 (2002/2003)",
    arrives: "n.s. v.1:no.5 (Jan. 2003)",
    published: dated_estuary,
  )
}

test "an arrival whose date is another issue's is refused" with scenarios {
  layout = Layout {
    published: dated_estuary,
    mar: first_issue_only,
    arrivals: "MAR J: v.8 (1997:Jan.-Dec.)\nMAR J: v.7:no.3 (1996:Apr.)\n",
  }

  check_refusal(layout, "in:2: v.7:no.3 is dated 1996:Mar., not 1996:Apr.")
}

test "an arrival whose date two issues have is refused" with scenarios {
  layout = Layout {
    published: "v.1 (1990) monthly, dated Jan.-Dec.\nn.s. v.1 (1990/91) monthly, dated Dec.-Nov.",
    mar: first_issue_only,
    arrivals: "MAR J: Nov. 1990\nMAR J: Dec. 1990\n",
  }

  check_refusal(layout, "in:2: 1990:Dec. could be v.1:no.12 or n.s. v.1:no.1, so give its number")
}

test "a history whose dates overrun a volume's year is refused" with scenarios {
  layout = Layout {
    published: "v.1 (1989) monthly, dated Jan.-Dec.\nv.2-3 (1990-1991) 10 issues, dated Sept.-June",
    mar: first_issue_only,
    arrivals: "MAR J: v.2\n",
  }

  check_refusal(layout, "h:3: v.2:no.5 would be dated 1991:Jan., but its volume is from 1990")
}

test "a volume, a comma and one of its dates is refused in every list" with scenarios {
  (lists, reason) = each(
    (
      Layout { withdrawals: "MAR J: vol. 7, Mar. 1996" },
      "out:1: {volume_or_issue("1996:Mar.", "v.7", "v.7:no.3")}",
    ),
    (
      Layout { arrivals: "MAR J: v.11\nMAR J: v.7-v.8, Mar.-June 1997 [torn]" },
      "in:2: {volume_or_issue("1997:Mar.", "v.8", "v.8:no.3")}",
    ),
    (
      Layout { transfers: "MAR to QUAY J: v.7 (1996), 1996:July/Aug." },
      "moves:1: {volume_or_issue("1996:July/Aug.", "v.7", "v.7:no.7/8")}",
    ),
  )

  mar = mar_file("J: v.7-9, v.7:no.5 [torn]", "compact")
  layout = Layout { ..lists, published: dated_estuary, mar, quay: quay_file("") }
  check_refusal(layout, reason, "{apply} --transfers moves mar quay")
}

test "a volume, a comma and one of its dates is refused after 'lacking'" with scenarios {
  mar = mar_file("J: volumes 7 to 9, lacking volume 8, March 1997")
  check_refusal(
    Layout { published: dated_estuary, mar },
    "mar:3: {volume_or_issue("1997:Mar.", "v.8", "v.8:no.3")}",
    "{expand} mar",
  )
}

test "a date may follow another volume, or its own after more than a comma" with scenarios {
  (arrives, after) = each(
    ("v.7, Mar. 1997", "v.7,v.8:no.3"),
    ("v.7; Mar. 1996 [torn]", "v.7:no.1-2,v.7:no.3 [torn],v.7:no.4-12"),
    (
      "v.7 [annex], Mar. 1996 [torn]",
      "v.7:no.1-2 [annex],v.7:no.3 [annex] [torn],v.7:no.4-12 [annex]",
    ),
    ("v.7, lacking Mar. 1996", "v.7:no.1-2,v.7:no.4-12"),
    ("v.7-8, Mar. 1996 [torn]", "v.7:no.1-2,v.7:no.3 [torn],v.7:no.4-v.8"),
  )

  check_rewrite("compact", "none", after, arrives, published: monthly)
}

test "a double date keeps its own year in a range that ends with another" with scenarios {
  check_rewrite(
    "compact",
    before: "v.12",
    after: "v.7:no.7/8-v.8:no.6,v.9:no.7/8-v.10:no.7/8,v.12",
    arrives: "1996:July/Aug.-June 1997\n"
      + "MAR J: v.9:no.7/8-v.10:no.7/8 (1998:July/Aug.-July/Aug. 1999)",
    published: monthly,
  )
}

test "a month with no year shares the one after it, or else the one before" with scenarios {
  check_rewrite(
    "compact",
    before: "v.9 (1998:Jan.-Dec.)-v.10:no.2 (Feb. 1999)",
    after: "v.7:no.3-v.8:no.7/8,v.9-v.10:no.2,v.10:no.12/v.11:no.1-v.11:no.6,v.12:no.3-7/8",
    arrives: "1996:Mar.-July/Aug. 1997\nMAR J: Dec. 1999/Jan.-June 2000\nMAR J: 2001:Mar.-July/Aug.",
    published: sharing_monthly,
  )
}

test "a year before a colon is for both halves, even if no issue then has them" with scenarios {
  layout = Layout {
    published: sharing_monthly,
    mar: mar_file("J: v.7", "compact"),
    arrivals: "MAR J: 1999:Dec./Jan.-June 2000",
  }

  check_refusal(layout, "in:1: the history has no issue dated 1999:Dec./Jan.")
}

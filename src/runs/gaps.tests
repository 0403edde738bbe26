// Runs that list gaps or break ranges, around combined, shared and unpublished issues.
import server/scenarios { CommandResult }
import ./harness {
  Layout, annual, check_refusal, check_rewrite, check_unchanged, estuary, mar_file,
}

const gazette = "v.1-5 (1938-1942) monthly, combining 7/8"

const overstated =
  "volumes 1 to 46, lacking volumes 2 to 3, volumes 5 to 9, volumes 11 to 21, volumes 23 to 45"

test "scattered volumes aren't written as one long run" with scenarios {
  check_rewrite(
    "prose, lacking",
    before: "volume 1, volume 4, volume 10, volume 22",
    after: "volumes 1 to 4, volume 10, volume 22, volume 46, lacking volumes 2 to 3",
    arrives: "v.46",
  )
}

test "a gap as long as its neighbors is lacking, and a longer one breaks the range" with scenarios {
  (before, withdrawn, after) = each(
    ("v.1-19", "v.11, v.14-17", "v.1-19, lacking v.11,v.14-17"),
    ("v.1-20", "v.11, v.14-18", "v.1-13,v.19-20, lacking v.11"),
  )

  check_rewrite("compact, lacking", before, after, withdrawn: withdrawn)
}

test "a gap counts a combined issue once, and an unpublished one not at all" with scenarios {
  check_rewrite(
    "compact, lacking",
    before: "v.1-v.5:no.1",
    after: "v.1-v.4:no.1,v.5:no.1, lacking v.2:no.3,v.3",
    withdrawn: "v.2:no.3, v.3, v.4:no.2-4",
    published: "v.1-6 (1990-1995) quarterly\nv.3:no.1/2 combined\nv.3:no.3 unpublished",
  )
}

test "a gap's neighbors stop where the notes change" with scenarios {
  check_rewrite(
    "compact, lacking",
    before: "v.1-10,v.11-17 [annex],v.18-30",
    after: "v.1-10,v.11-13 [annex],v.17 [annex],v.18-30, lacking v.12",
    withdrawn: "v.12, v.14-16",
  )
}

test "a stray issue doesn't extend a lapsed subscription" with scenarios {
  check_rewrite(
    "abbreviated, lacking, years",
    before: "vols. 1-10 (1980-1989), lacking vol. 10 no. 6 (1989)",
    after: "vols. 1-10 (1980-1989), vol. 20 no. 1 (1999), lacking vol. 10 no. 6 (1989)",
    arrives: "v.20:no.1",
    published: "v.1-30 (1980-2009) monthly",
  )
}

test "a statement that lists long gaps is left alone if its issues don't change" with scenarios {
  check_unchanged(
    Layout { published: annual, mar: mar_file("J: {overstated}"), arrivals: "MAR J: v.46" },
    CommandResult { stderr: "in:1: warning: already held: v.46:no.1 (1995)\n" },
  )
}

test "a statement that lists long gaps is broken at them once its issues change" with scenarios {
  check_rewrite(
    "prose, lacking",
    before: overstated,
    after: "volumes 1 to 4, volume 10, volume 22, volumes 46 to 47, lacking volumes 2 to 3",
    arrives: "v.47",
  )
}

test "several volumes in each split year are dated by it" with scenarios {
  check_rewrite(
    "compact, years",
    before: "v.1-12",
    after: "v.1-3 (1990/1991),v.10-12 (1992/1993)",
    withdrawn: "v.4-9",
    published: "v.1-12 (1990/91-1992/93) 3 issues",
  )
}

test "each series has its own part, and a skipped volume doesn't break one" with scenarios {
  published = """
    v.1-2 (1990-1991) quarterly, numbered from 1
    n.s. v.1 (1992) semiannual
    n.s. v.2 unpublished
    n.s. v.3/4 (1994) semiannual
    ser.3 v.1 (1995) 3 issues so far
    """

  check_rewrite(
    "abbreviated, years",
    before: "vol. 1",
    after: "vol. 1-vol. 2 no. 6 (1990-1991); new ser. vols. 1-3/4 (1992-1994); "
      + "ser. 3 vol. 1 nos. 1-3 (1995)",
    arrives: "v.2:no.5-6; n.s. v.1, v.4; ser.3 v.1",
    published: published,
  )
}

test "a volume isn't listed twice for sharing an issue with the one before it" with scenarios {
  check_rewrite(
    "compact, lacking",
    before: "v.1-10, lacking v.3; v.11-12",
    after: "v.1-12",
    arrives: "v.3",
    published: estuary,
  )
}

test "a range of nothing but a shared issue that's already listed is refused" with scenarios {
  mar = mar_file("J: v.1-12, lacking v.3; v.10:no.12/v.11:no.1")
  check_refusal(
    Layout { mar, arrivals: "MAR J: v.3" },
    "mar:3: v.10:no.12 is listed twice (if it's lacking, put a comma before it)",
  )
}

test "weeding a volume warns of the issue that it takes from its neighbor" with scenarios {
  check_rewrite(
    "compact",
    before: "v.1-12",
    after: "v.1-v.10:no.11,v.12",
    withdrawn: "v.11",
    published: estuary,
    warnings: "out:1: warning: shared with a volume that's kept: v.10:no.12/v.11:no.1 (1999/2000)\n",
  )
}

test "a suspension may span a combined issue" with scenarios {
  check_rewrite(
    "compact, lacking",
    before: "v.1-5, lacking v.3",
    after: "v.1-5",
    arrives: "v.3:no.1-4",
    published: "{gazette}\nv.3:no.5-12 unpublished",
  )
}

test "a combined issue that never came out is dropped from what's lacking" with scenarios {
  check_rewrite(
    "compact, lacking",
    before: "v.1-3, lacking v.2:no.7/8,v.3:no.7/8",
    after: "v.1-5, lacking v.3:no.7/8",
    arrives: "v.5",
    published: "{gazette}\nv.2:no.7/8 unpublished\nv.4 unpublished",
  )
}

test "a suspension can't begin halfway through a combined issue" with scenarios {
  layout = Layout {
    published: "{gazette}\nv.3:no.8-12 unpublished",
    mar: mar_file("J: v.1-2"),
    arrivals: "MAR J: v.4",
  }

  check_refusal(layout, "h:3: some of these numbers are already combined or unpublished")
}

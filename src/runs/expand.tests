// Runs of `expand`.
import server/scenarios { CommandResult }
import ./harness { Layout, check_refusal, check_unchanged, expand, mar_file, quay_file }

test "expand lists what's held and lacking, but not what was never published" with scenarios {
  rows = "QUAY\tJ\tv.4:no.1 (1993)\theld\ttorn\tannex\n"
    + "QUAY\tJ\tv.4:no.2 (1993)\tlacking\n"
    + "QUAY\tJ\tv.4:no.4 (1993)\theld\n"
  layout = Layout { quay: quay_file("J: v.4:no.1 [torn] [annex], v.4:no.4\nK: none") }
  check_unchanged(layout, CommandResult { stdout: rows }, "{expand} quay")
}

test "expand reports every statement that it can't read" with scenarios {
  check_refusal(
    Layout { quay: quay_file("J: v.13\nX: v.1") },
    "quay:3: the history has no v.13\nquay:4: there's no history for the journal X",
    "{expand} mar quay",
  )
}

test "expand shows each dated issue's date" with scenarios {
  published = """
    v.1 (1990) quarterly, dated winter spring summer fall
    v.2 (1991/92) quarterly, dated fall winter spring summer
    v.3-4 (1993) 2 issues, dated Jan. Apr. July Oct.
    v.5 (1994) annual
    """

  rows = [
    "v.1:no.1 (1990:winter)\theld",
    "v.1:no.2 (1990:spring)\theld",
    "v.1:no.3 (1990:summer)\theld",
    "v.1:no.4 (1990:fall)\tlacking",
    "v.2:no.1 (1991:fall)\theld",
    "v.2:no.2 (1991:winter)\theld",
    "v.2:no.3 (1992:spring)\theld",
    "v.2:no.4 (1992:summer)\theld",
    "v.3:no.1 (1993:Jan.)\theld",
    "v.3:no.2 (1993:Apr.)\tlacking",
    "v.4:no.1 (1993:July)\tlacking",
    "v.4:no.2 (1993:Oct.)\theld",
    "v.5:no.1 (1994)\theld",
  ]

  mar = mar_file("J: v.1-5, lacking Autumn 1990, 1993:Apr.-July", "compact")
  check_unchanged(
    Layout { published, mar },
    CommandResult { stdout: rows.map(row => "MAR\tJ\t{row}\n").join("") },
    "{expand} mar",
  )
}

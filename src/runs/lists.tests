// Runs with arrivals and withdrawals, and the mistakes that stop them.
import server/scenarios { CommandResult, run_command }
import ./harness {
  Layout, apply, both_files, check_refusal, check_unchanged, contents, expand, mar_file, quay_file,
  with_files,
}

const wrapped = mar_file("J: v.1-3\n  v.5:no.1-v.6", "compact, lacking")
const looks_like_k = "quay:3: this journal has no history, but looks like K (retype its key)"

test "the spec's example: the missing issue arrives" with scenarios {
  layout = Layout { arrivals: "MAR J: v.7:no.3" }
  with_files(layout, () => {
    shown = CommandResult {
      stdout: "MAR J\n- volumes 1 to 12, lacking issue 3 of volume 7\n+ volumes 1 to 12\n",
    }

    expect run_command("{apply} --dry-run mar") == shown
    expect contents("mar") == layout.mar
    expect run_command("{apply} mar quay") == shown
    expect both_files() == [mar_file("J: volumes 1 to 12"), layout.quay]
  })
}

test "a withdrawal splits a range, and both halves keep its note" with scenarios {
  layout = Layout {
    arrivals: "QUAY J: v.4 [annex], v.5; n.s. v.1",
    withdrawals: "QUAY J: v.2:no.2",
  }

  with_files(layout, () => {
    expect run_command("{apply} mar quay").exit_code == 0
    expect contents("quay")
      == quay_file("J: v.1-v.2:no.1 [annex],v.2:no.3-v.4 [annex],v.5; n.s. v.1\nK: vols. 1-2, 3")
  })
}

test "a journal may be started or given up" with scenarios {
  with_files(Layout { arrivals: "MAR K: v.2", withdrawals: "MAR J: v.1-12" }, () => {
    expect run_command("{apply} mar quay").exit_code == 0
    expect contents("mar") == mar_file("J: none\nK: volume 2")
  })
}

test "an arrival that's also withdrawn isn't held, and the file keeps its comment and CR LF"
    with scenarios {
  head = "# Shelf check\r\nlibrary MAR\r\nstyle compact\r\n\r\n"
  layout = Layout {
    mar: "{head}J: v.1-2 [annex]\r\n",
    arrivals: "MAR J: v.3",
    withdrawals: "MAR J: v.1-3",
  }

  with_files(layout, () => {
    expect run_command("{apply} mar") == CommandResult {
      stdout: "MAR J\n- v.1-2 [annex]\n+ none\n",
      stderr: "in:1: warning: also withdrawn: v.3:no.1 (1992) and 3 more\n",
    }

    expect contents("mar") == "{head}J: none\r\n"
  })
}

test "a statement keeps its wording if its issues don't change" with scenarios {
  check_unchanged(
    Layout { arrivals: "QUAY K: v.2" },
    CommandResult { stderr: "in:1: warning: already held: v.2:no.1 (1991)\n" },
  )
}

test "a statement that isn't affected needn't be understood" with scenarios {
  layout = Layout { quay: quay_file("X: current year only\nK: v.1"), arrivals: "QUAY K: v.2" }
  with_files(layout, () => {
    expect run_command("{apply} mar quay").exit_code == 0
    expect contents("quay") == quay_file("X: current year only\nK: v.1-2")
  })
}

test "a mistake anywhere leaves every file alone" with scenarios {
  good = "MAR J: v.7:no.3\n"
  check_refusal(
    Layout { arrivals: "{good}QUAY J: v.4:no.3", withdrawals: "QUAY X: v.1" },
    "in:2: v.4:no.3 was never published\nout:1: there's no history for the journal X",
  )
  check_refusal(
    Layout { arrivals: "{good}ZED J: v.1" },
    "in:2: no file was given for the library ZED",
  )

  layout = Layout { arrivals: good }
  check_refusal(layout, "two files are for the library MAR", "{apply} mar mar")
  with_files(layout, () => {
    expect run_command("apply --history h mar").exit_code == 2
    expect both_files() == [layout.mar, layout.quay]
  })
}

test "a mistake in a statement that's affected leaves every file alone" with scenarios {
  layout = Layout {
    quay: quay_file("J: v.1-13\nK: v.1"),
    arrivals: "MAR J: v.7:no.3\nQUAY J: v.1\nQUAY K: v.2",
  }

  check_refusal(layout, "quay:3: the history has no v.13")
}

test "an exception whose year is another series' doesn't erase a gap" with scenarios {
  volumes = "v.1-4 (1990-1993) quarterly\nn.s. v.1-4 (2000-2003) quarterly"
  exception = each("v.2:no.3 (2001) unpublished", "v.2:no.3/4 (2001) combined")
  layout = Layout {
    published: "{volumes}\n{exception}",
    quay: quay_file("J: v.1-3, lacking v.2:no.3"),
    arrivals: "QUAY J: v.4",
  }

  check_refusal(layout, "h:4: v.2:no.3 is from 1991, not 2001")
}

test "a comment that ends in CR alone doesn't hide the lines after it" with scenarios {
  check_refusal(
    Layout { arrivals: "# March\rMAR J: v.7:no.3\rQUAY K: v.4\r" },
    "in:1: a line ends with CR alone (save the file with LF or CR LF)",
  )
}

test "a no-break space after a journal's key doesn't start a second statement" with scenarios {
  layout = Layout { quay: quay_file("K\u{a0}: v.1-3"), arrivals: "QUAY K: v.4" }
  check_refusal(layout, looks_like_k)
}

test "a control character after a journal's key doesn't start a second statement" with scenarios {
  key = "K{each("\u{1f}", "\u{0}", "\u{1a}", "\u{7f}", "\u{81}")}"
  check_refusal(Layout { quay: quay_file("{key}: v.1-3"), arrivals: "QUAY K: v.4" }, looks_like_k)
}

test "a withdrawal from a statement that runs onto a second line is refused" with scenarios {
  check_refusal(
    Layout { mar: wrapped, arrivals: "QUAY K: v.4", withdrawals: "MAR J: v.6" },
    "mar:4: this looks like more of J's statement (a statement has to be on one line)",
    "{apply} quay mar",
  )
}

test "a wrapped statement that no change names is passed over" with scenarios {
  with_files(Layout { mar: "{wrapped}K: v.1-8\nV.A.M.: v.1-9\n", arrivals: "MAR K: v.9" }, () => {
    expect run_command("{apply} mar") == CommandResult { stdout: "MAR K\n- v.1-8\n+ v.1-9\n" }
    expect contents("mar") == "{wrapped}K: v.1-9\nV.A.M.: v.1-9\n"
  })
}

test "the advice for a gap that's worded another way doesn't lead only to a note" with scenarios {
  (gap, reason) = each(
    (" (lacks v.9)", "can't read '(lacks v.9)' as years or dates"),
    (", missing v.9", "can't understand 'missing'"),
  )

  check_refusal(
    Layout { mar: mar_file("J: v.7-12{gap}", "compact"), arrivals: "MAR J: v.9" },
    "mar:3: {reason} (a note goes in square brackets, and missing issues go after 'lacking')",
  )
}

test "the advice for stray words in a history doesn't mention 'lacking'" with scenarios {
  (line, reason) = each(
    ("v.2:no.3 (strike) unpublished", "can't read '(strike)' as years or dates"),
    ("v.2:no.3 strike unpublished", "can't understand 'strike'"),
    ("v.7 (1996) annual, dated Easter", "can't understand 'Easter'"),
  )

  check_refusal(
    Layout { published: "v.1-6 (1990-1995) quarterly\n{line}", mar: mar_file("J: v.1", "compact") },
    "h:3: {reason} (a note goes in square brackets)",
    "{expand} mar",
  )
}

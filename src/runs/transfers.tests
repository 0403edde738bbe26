// Runs with transfers. saving.tests has those that are cut short or interfered with.
import server/scenarios { CommandResult, run_command, write_file }
import ./harness {
  Layout, both_files, check_refusal, dated_estuary, expand, mar_file, quay_file, transfer,
  with_files,
}

test "a dry run shows both sides of a transfer" with scenarios {
  layout = Layout {
    published: dated_estuary,
    mar: mar_file("J: volumes 1 to 12"),
    quay: quay_file("J: v.1-2,v.6-8"),
    transfers: "MAR to QUAY J: v.3-5",
  }

  with_files(layout, () => {
    expect run_command("{transfer} --dry-run mar quay") == CommandResult {
      stdout: "MAR J\n- volumes 1 to 12\n+ volumes 1 to 12, lacking volumes 3 to 5\n"
        + "QUAY J\n- v.1-2,v.6-8\n+ v.1-8\n",
    }

    expect both_files() == [layout.mar, layout.quay]
  })
}

test "a transfer starts a journal in the receiver's style, with the giver's notes" with scenarios {
  layout = Layout {
    published: dated_estuary,
    mar: mar_file("J: v.1-2 [foxed],v.2:no.2 [torn]", "compact"),
    quay: quay_file("", "abbreviated"),
    transfers: "MAR to QUAY J: v.2",
  }

  with_files(layout, () => {
    expect run_command("{transfer} mar quay") == CommandResult {
      stdout: "MAR J\n- v.1-2 [foxed],v.2:no.2 [torn]\n+ v.1 [foxed]\nQUAY J\n"
        + "+ vol. 2 no. 1 [foxed], vol. 2 no. 2 [foxed] [torn], vol. 2 nos. 3-4 [foxed]\n",
    }

    expect run_command("{expand} mar quay") == CommandResult {
      stdout: "MAR\tJ\tv.1:no.1 (1990:spring)\theld\tfoxed\n"
        + "MAR\tJ\tv.1:no.2 (1990:summer)\theld\tfoxed\n"
        + "MAR\tJ\tv.1:no.3 (1990:fall)\theld\tfoxed\n"
        + "MAR\tJ\tv.1:no.4 (1990:winter)\theld\tfoxed\n"
        + "QUAY\tJ\tv.2:no.1 (1991:spring)\theld\tfoxed\n"
        + "QUAY\tJ\tv.2:no.2 (1991:summer)\theld\tfoxed\ttorn\n"
        + "QUAY\tJ\tv.2:no.3 (1991:fall)\theld\tfoxed\n"
        + "QUAY\tJ\tv.2:no.4 (1991:winter)\theld\tfoxed\n",
    }
  })
}

test "an issue that the giver lacks is lacking at the receiver too" with scenarios {
  layout = Layout {
    published: dated_estuary,
    mar: mar_file("J: v.1-7, lacking v.7:no.3", "compact, lacking"),
    quay: quay_file("J: v.1-6", "compact, lacking"),
    transfers: "MAR to QUAY J: v.7",
  }

  with_files(layout, () => {
    expect run_command("{transfer} mar quay") == CommandResult {
      stdout: "MAR J\n- v.1-7, lacking v.7:no.3\n+ v.1-6\n"
        + "QUAY J\n- v.1-6\n+ v.1-7, lacking v.7:no.3\n",
      stderr: "moves:1: warning: not held: v.7:no.3 (1996:Mar.)\n",
    }
  })
}

test "a receiver keeps its own notes on what it already holds" with scenarios {
  layout = Layout {
    published: dated_estuary,
    mar: mar_file("J: v.1-3 [foxed]", "compact"),
    quay: quay_file("J: v.1-2 [annex]"),
    transfers: "MAR to QUAY J: v.2-3",
  }

  with_files(layout, () => {
    expect run_command("{transfer} mar quay") == CommandResult {
      stdout: "MAR J\n- v.1-3 [foxed]\n+ v.1 [foxed]\n"
        + "QUAY J\n- v.1-2 [annex]\n+ v.1-2 [annex],v.3 [foxed]\n",
      stderr: "moves:1: warning: already held: v.2:no.1 (1991:spring) and 3 more\n",
    }
  })
}

test "transfers may overlap, in one list or two, beside an arrival" with scenarios {
  lines = ["MAR to QUAY J: Jan.-Mar. 1996", "MAR to QUAY J: v.7:no.3-4"]
  split = each(1, 2)
  layout = Layout {
    published: dated_estuary,
    mar: mar_file("J: v.7", "compact"),
    quay: quay_file("J: v.1-6", "compact, dates"),
    arrivals: "MAR J: v.8",
    transfers: lines[..split].join("\n"),
  }

  with_files(layout, () => {
    write_file("more", lines[split..].join("\n"))
    expect run_command("{transfer} --transfers more --arrivals in mar quay") == CommandResult {
      stdout: "MAR J\n- v.7\n+ v.7:no.5-v.8\n"
        + "QUAY J\n- v.1-6\n+ v.1-v.7:no.4 (1990-1996:Apr.)\n",
    }
  })
}

test "an exchange beside a withdrawal carries notes both ways, and repeating it only warns"
    with scenarios {
  layout = Layout {
    published: "v.1-6 (1990-1995) quarterly",
    mar: mar_file("J: volumes 1 to 2, volume 5 [torn]"),
    quay: quay_file("J: v.3 [moldy],v.4,v.6"),
    withdrawals: "MAR J: v.1:no.2",
    transfers: "MAR to QUAY J: v.5\nQUAY to MAR J: v.3",
  }

  with_files(layout, () => {
    command = "{transfer} --withdrawals out mar quay"
    expect run_command(command) == CommandResult {
      stdout: "MAR J\n- volumes 1 to 2, volume 5 [torn]\n"
        + "+ volumes 1 to 2, volume 3 [moldy], lacking issue 2 of volume 1\n"
        + "QUAY J\n- v.3 [moldy],v.4,v.6\n+ v.4,v.5 [torn],v.6\n",
    }

    expect run_command(command) == CommandResult {
      stderr: "out:1: warning: not held: v.1:no.2 (1990)\n"
        + "moves:1: warning: not held: v.5:no.1 (1994) and 3 more\n"
        + "moves:2: warning: not held: v.3:no.1 (1992) and 3 more\n",
    }
  })
}

test "a mistake in a transfer leaves both files alone" with scenarios {
  (transfers, withdrawals, reason) = each(
    (
      "MAR to QUAY J: v.3-5",
      "MAR J: v.5-6",
      "moves:1: v.5:no.1 (1994:spring) is also named for MAR, at out:1",
    ),
    ("MAR to QUAY J: v.3\nMAR to MAR J: v.5", "", "moves:2: MAR can't transfer issues to itself"),
  )

  (mar, quay) = (mar_file("J: v.1-6", "compact"), quay_file("J: v.1-2"))
  layout = Layout { published: dated_estuary, mar, quay, withdrawals, transfers }
  check_refusal(layout, reason, "{transfer} --withdrawals out mar quay")
}

test "an issue can't be passed along to a third library in the same run" with scenarios {
  layout = Layout {
    published: "v.1-6 (1990-1995) quarterly",
    mar: mar_file("J: v.1-3", "compact"),
    quay: quay_file("J: v.4"),
    transfers: "MAR to QUAY J: v.2-3\nQUAY to WEIR J: v.3-4",
  }

  with_files(layout, () => {
    write_file("weir", "library WEIR\nstyle compact\n")
    expect run_command("{transfer} mar quay weir") == CommandResult {
      exit_code: 1,
      stderr: "moves:1: v.3:no.1 (1992) is also named for QUAY, at moves:2\n"
        + "moves:2: v.3:no.1 (1992) is also named for QUAY, at moves:1\n",
    }

    expect both_files() == [layout.mar, layout.quay]
  })
}

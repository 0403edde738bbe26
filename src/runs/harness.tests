// What this folder's tests share. They run the real main on a simulated machine.
import server/scenarios { CommandResult, read_file, run_command, write_file }
import /src/main { with_tool }

// v.10 and v.11 share an issue.
pub const dated_estuary = """
  v.1-6 (1990-1995) quarterly, dated spring summer fall winter
  v.7-12 (1996-2001) monthly, combining 7/8, dated Jan.-Dec.
  v.4:no.3 unpublished
  v.10:no.12/v.11:no.1 combined
  n.s. v.1-2 (2002/03-2003/04) 10 issues, dated Sept.-June
  n.s. v.3 (2005) 2 issues so far, dated Jan./Feb. Mar./Apr.
  """

pub const estuary = dated_estuary.lines().map(line => line.cut_text(", dated ").0).join("\n")

pub fn mar_file(statements: Str, style: Str = "prose, lacking") -> Text {
  library_file("MAR", style, statements)
}

pub fn quay_file(statements: Str, style: Str = "compact") -> Text {
  library_file("QUAY", style, statements)
}

fn library_file(code: Str, style: Str, statements: Str) -> Text {
  "library {code}\nstyle {style}\n{statements}".trim_end() + "\n"
}

// The files that a run starts with.
pub data Layout {
  published: Text = estuary,  // The history of J. There's always an annual, K, as well.
  mar: Text = mar_file("J: volumes 1 to 12, lacking issue 3 of volume 7"),
  quay: Text = quay_file("J: v.1-3 [annex]\nK: vols. 1-2, 3"),
  arrivals: Text = "",
  withdrawals: Text = "",
  transfers: Text = "",
}

pub fn Layout.write(self) {
  write_file("h", "journal J\n{@published}\njournal K\nv.1-9 (1990-1998) annual")
  write_file("mar", @mar)
  write_file("quay", @quay)
  write_file("in", @arrivals)
  write_file("out", @withdrawals)
  write_file("moves", @transfers)
}

// Each of these commands still needs the libraries' files.
pub const expand = "expand --history h"
pub const apply = "apply --history h --arrivals in --withdrawals out"
pub const transfer = "apply --history h --transfers moves"

pub fn with_files(layout: Layout, scene: fn()) {
  with_tool(() => {
    layout.write()
    scene()
  })
}

pub fn contents(name: Str) -> Text { read_file(name) else panic("a file is gone") }
pub fn both_files() -> List<Text> { [contents("mar"), contents("quay")] }

// Checks how the command ends, and that it changes neither library's file.
pub fn check_unchanged(layout: Layout, expected: CommandResult, command: Str = "{apply} mar quay") {
  with_files(layout, () => {
    expect run_command(command) == expected
    expect both_files() == [layout.mar, layout.quay]
  })
}

pub fn check_refusal(layout: Layout, mistakes: Str, command: Str = "{apply} mar quay") {
  check_unchanged(layout, CommandResult { exit_code: 1, stderr: "{mistakes}\n" }, command)
}

pub const annual = "v.1-60 (1950-2009) annual"

// Revises Marlow's statement for J, and checks what's printed and what's saved.
pub fn check_rewrite(
  style: Str,
  before: Str,
  after: Str,
  arrives: Str = "none",
  withdrawn: Str = "none",
  published: Str = annual,
  warnings: Str = "",
) {
  layout = Layout {
    published,
    mar: mar_file("J: {before}", style),
    arrivals: "MAR J: {arrives}",
    withdrawals: "MAR J: {withdrawn}",
  }

  with_files(layout, () => {
    expect run_command("{apply} mar")
      == CommandResult { stdout: "MAR J\n- {before}\n+ {after}\n", stderr: warnings }
    expect contents("mar") == mar_file("J: {after}", style)
  })
}

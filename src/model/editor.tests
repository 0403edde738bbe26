// The statement that should be written for some issues, worked out slowly.
import ./cataloger { Held }
import ./periodical { Periodical, Series, Volume }
import ./wording { End, Wording }

pub data Style { words: Wording, lists_lacking: Bool, shows_years: Bool, shows_dates: Bool }

// Neighboring issues that have the same notes, or that are all missing.
data Block { first: Int, last: Int, notes: List<Text>? }

fn Block.size(self) -> Int { @last - @first + 1 }

pub fn with_sorted_notes(held: Held) -> Held { held.map(entry => entry?.sorted()) }

pub fn statement(journal: Periodical, held: Held, style: Style) -> Text {
  notes = with_sorted_notes(held)
  var parts = List<Text>()
  for series in Series.all {
    issues = journal.issues_where(volume => volume.series == series)
    if issues.all(issue => held[issue] is none) { continue }
    blocks = issues
      .chunks_by(issue => notes[issue])
      .map(alike => Block { first: alike[0], last: alike[alike.size - 1], notes: notes[alike[0]] })
    parts.push(style.words.series(series) + part(journal, blocks, style))
  }

  if parts.is_empty() { "none" } else { parts.join("; ") }
}

fn is_listed(blocks: [Block], at: Int, style: Style) -> Bool {
  (some(left), some(right)) = (blocks.get(at - 1), blocks.get(at + 1)) else return false
  style.lists_lacking
    and blocks[at].notes is none
    and left.notes == right.notes
    and left.size() + right.size() >= blocks[at].size()
}

fn part(journal: Periodical, blocks: [Block], style: Style) -> Text {
  var ranges = List<Block>(), gaps = List<Block>()
  for at, block in blocks {
    if is_listed(blocks, at, style) {
      gaps.push(block)
    } else if is_listed(blocks, at - 1, style) {
      ranges[ranges.size - 1].last = block.last
    } else if block.notes is not none {
      ranges.push(block)
    }
  }

  text = list(journal, ranges, style)
  if gaps.is_empty() { text } else { "{text}, lacking {list(journal, gaps, style)}" }
}

fn list(journal: Periodical, blocks: [Block], style: Style) -> Text {
  comma = if style.words == :compact { "," } else { ", " }
  blocks.map(block => range(journal, block, style)).join(comma)
}

fn range(journal: Periodical, block: Block, style: Style) -> Text {
  (opening, closing) = (journal.cover(block.first), journal.cover(block.last))
  from = first_whole([opening.0.volume, opening.1.volume], journal, block)
    else wording.cover(journal, block.first)
  to = first_whole([closing.1.volume, closing.0.volume], journal, block)
    else wording.cover(journal, block.last)
  var text = style.words.range(from, to)
  if style.shows_dates {
    text += style.words.dates(journal, from, to)
  } else if style.shows_years {
    text += wording.years(from, to)
  }

  for note in block.notes else [] { text += " [{note}]" }
  text
}

fn first_whole(volumes: [Volume], journal: Periodical, block: Block) -> End? {
  :whole(
    try volumes.first_where(
      volume => not volume.is_unfinished
        and journal
          .issues_where(each => each == volume)
          .all(issue => block.first <= issue <= block.last)
    )
  )
}

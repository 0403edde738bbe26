// What a library holds of one journal, issue by issue, and how arrivals and withdrawals change it.
//
// An issue is known here only by its position among the journal's published issues. A combined
// issue has one position, and an issue that was never published has none, so it can't be a gap.

pub type Notes = Set<Text>

// One entry for each published issue: its notes if it's held, and none if it isn't.
pub type Shelf = List<Notes?>

pub fn revise(before: Shelf, arrivals: Shelf, withdrawals: Shelf) -> Shelf {
  require arrivals.size == before.size, withdrawals.size == before.size
  claim result.size == before.size

  // The result is the old issues, plus arrivals, minus withdrawals.
  claim every issue in 0..before.size {
    (result[issue] is not none)
      == ((before[issue] is not none or arrivals[issue] is not none) and withdrawals[issue] is none)
  }

  // An issue that stays neither loses a note nor gains one, even if a second copy arrives.
  claim every issue in 0..before.size {
    if before[issue] is not none and withdrawals[issue] is none { result[issue] == before[issue] }
  }

  // A new issue has just the notes that it arrived with.
  claim every issue in 0..before.size {
    if before[issue] is none and withdrawals[issue] is none { result[issue] == arrivals[issue] }
  }

  List.filled_by(before.size, issue => {
    if withdrawals[issue] is not none { none } else { before[issue] else arrivals[issue] }
  })
}

// Running the same lists again, as after a crash, changes nothing more.
pub proof fn repeating_is_harmless(before: Shelf, arrivals: Shelf, withdrawals: Shelf) {
  require arrivals.size == before.size, withdrawals.size == before.size
  claim revise(revise(before, arrivals, withdrawals), arrivals, withdrawals)
    == revise(before, arrivals, withdrawals)
}

// Something that's wrong in the input, worded for the person who has to mend it.
pub data Mistake { message: Text }

pub fn Mistake.new(message: Str) -> Mistake { Mistake { message } }
pub fn Mistake.at(self, place: Str) -> Mistake { Mistake("{place}: {@message}") }

// All the mistakes that were found, so that they can be mended in one go.
pub data Mistakes { all: List<Mistake> } where not all.is_empty()

// Words that the grammar can't read, and that may have been meant as a note. Whoever catches this
// knows what kind of file they're in, and so what to advise.
pub data StrayWords { reason: Text }

pub fn StrayWords.with_advice(self, advice: Str) -> Mistake { Mistake("{@reason} ({advice})") }

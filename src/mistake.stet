// Something that's wrong in the input, worded for the person who has to mend it.
pub data Mistake { message: Text }

pub fn Mistake.new(message: Str) -> Mistake { Mistake { message } }
pub fn Mistake.at(self, place: Str) -> Mistake { Mistake("{place}: {@message}") }

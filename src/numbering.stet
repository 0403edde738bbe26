// The numbering that's printed on an issue's cover.

// One number, or a double one such as the 5/6 of a volume or the 1990/91 of a year.
pub data Span { first: Size, last: Size }

pub fn Span.only(number: Size) -> Span { Span { first: number, last: number } }
pub fn Span.count(self) -> Int { @last - @first + 1 }
pub fn Span.includes(self, other: Span) -> Bool { @first <= other.first <= other.last <= @last }

pub Span is Shown {
  fn text(self) -> Text {
    if @first == @last { "{@first}" } else { "{@first}/{@last}" }
  }
}

pub type Series = original | new | numbered(Size)

// Names one issue number, or a whole volume if there's none.
pub data Label { series: Series, volume: Span, number: Size? }

pub Label is Shown {
  fn text(self) -> Text {
    series = match @series {
      :original => ""
      :new => "n.s. "
      :numbered(number) => "ser.{number} "
    }

    if @number is some(number) { "{series}v.{@volume}:no.{number}" } else { "{series}v.{@volume}" }
  }
}

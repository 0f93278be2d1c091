// How long the robot may search for a quicker route, counted from the start of the trial.
pub type Seconds = u16 where it <= 3600
pub type SearchLimit = seconds(Seconds) | unlimited

pub SearchLimit is Shown {
  fn text(self) -> Text {
    match self {
      :seconds(count) => "{count}"
      :unlimited => "all"
    }
  }
}

pub SearchLimit is FromText {
  misfit = "must be a whole number from 0 to 3600, or all"

  fn read(text: Str) -> SearchLimit? {
    if text == "all" { return :unlimited }
    :seconds(try Seconds.of(try text.parse_digits(10)))
  }
}

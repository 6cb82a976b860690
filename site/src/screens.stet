// Which screen is showing.
pub table Screen | label: Str {
  overview       | "Overview"
  lists          | "Lists"
  paddocks       | "Map"
}

pub var showing = Screen.overview

pub fn show(screen: Screen) { @showing = screen }

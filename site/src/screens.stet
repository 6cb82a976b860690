// Which screen is showing.
pub table Screen | label: Str {
  overview       | "Overview"
  lists          | "Lists"
  paddocks       | "Map"
  settle         | "Settle"
  fences         | "Fences"
  herd           | "Herd"
}

pub var showing = Screen.overview

pub fn show(screen: Screen) { @showing = screen }

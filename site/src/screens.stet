// Which of the page's screens is showing.

pub table Screen | title: Str {
  cabinets       | "Cabinets"
  files          | "Files"
}

pub var current = Screen.cabinets

pub fn show(screen: Screen) { @current = screen }

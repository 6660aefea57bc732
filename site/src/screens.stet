// Which of the page's screens is showing.

pub table Screen | title: Str {
  cabinets       | "Cabinets"
  files          | "Files"
  alphabets      | "Alphabets"
  print          | "Print"
}

pub var current = Screen.cabinets

pub fn show(screen: Screen) { @current = screen }

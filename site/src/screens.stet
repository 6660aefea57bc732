// Which of the page's screens is showing.
import ./picking

pub table Screen | title: Str {
  cabinets       | "Cabinets"
  files          | "Files"
  alphabets      | "Alphabets"
  print          | "Print"
}

pub var current = Screen.cabinets

// What was picked is let go, or the cabinets would open scrolled down to it.
pub fn show(screen: Screen) {
  @current = screen
  picking.clear()
}

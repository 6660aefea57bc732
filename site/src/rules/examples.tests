// Small archives for the tests of the rules.

import ./archive { Archive, Entry }
import ./presets

// An archive of files such as "Абай 30", which is a title and a thickness. A third word, as in
// "Абай 30 2", is the drawer that it's in today. An underscore stands for a space in the title.
pub fn archive_of(
  lines: [Text],
  depth: archive.Depth = 100,
  growth: archive.GrowthPercent = 0,
) -> Archive {
  var made = Archive()
  made.set_depth(depth)
  made.filling.growth_percent = growth
  for line in lines {
    words = line.words().list()
    thickness = words[1].to_int() else panic("that's no thickness")
    drawer_today = words.get(2)?.to_int().map(number => archive.DrawerNumber(number))
    made.add(Entry { title: words[0].replace("_", " "), thickness, drawer_today })
  }

  made
}

// The lines for `archive_of` that give each of these titles the same thickness.
pub fn lines_of(titles: [Text], thickness: Int) -> List<Text> {
  titles.map(title => "{title.replace(" ", "_")} {thickness}")
}

// There are few pieces, so generated titles often begin alike, or become the same.
pub table Piece | text: Str {
  a             | "а"
  e             | "е"
  e_loan        | "э"
  h             | "х"
  h_rare        | "һ"
  s             | "с"
  sh            | "ш"
  soft          | "ь"
  space         | " "
  two           | "2"
}

pub type Width = Int where 1 <= it <= 100
pub data Sketch { first: Piece, rest: List<Piece>, width: Width, is_thin: Bool }

pub fn sketched(
  sketches: [Sketch],
  preset: presets.Preset,
  growth: archive.GrowthPercent,
) -> Archive {
  var made = archive_of([], growth: growth)
  made.use_preset(preset)
  made.filling.spacing = 40
  for sketch in sketches {
    rest = sketch.rest[..min(sketch.rest.size, 3)].map(piece => piece.text).join("")
    title = archive.Title.of(archive.tidy(sketch.first.text + rest)) else continue
    made.add(Entry {
      title,
      thickness: if sketch.is_thin { sketch.width % 20 + 1 } else { sketch.width },
    })
  }

  made
}

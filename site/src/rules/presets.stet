// Kazakh's Cyrillic alphabet, and three of the Latin ones that have been put forward to replace it.
// Those give no letter for ё, ц, щ, э, ю or я, so the spellings here are only common choices.
import ./alphabet { Alphabet }
import ./keys
import ./spelling { Spelling }

const cyrillic_letters =
  "а ә б в г ғ д е ё ж з и й к қ л м н ң о ө п р с т у ұ ү ф х һ ц ч ш щ ъ ы і ь э ю я"

// These are spelled alike in all three.
const common_spellings = "а=a б=b в=v г=g д=d е=e ж=j з=z к=k қ=q л=l м=m н=n о=o п=p р=r с=s т=t "
  + "ф=f х=h һ=h ц=ts ъ= ы=y ь= э=e"

pub table Preset | year: Int | features: Str {
  umlauts        | 2021      | "umlauts: ä ğ ş"
  acutes         | 2018      | "acutes: á ǵ sh"
  apostrophes    | 2017      | "apostrophes: a' g' s'"
}

pub fn Preset.title(self) -> Text { "{@year}, with {@features}" }

table letters_of(preset: Preset) -> Str {
  :umlauts     => "a ä b d e f g ğ h ı i/İ j k l m n ñ o ö p q r s ş t u ū ü v y z"
  :acutes      => "a á b d e f g ǵ h i ı j k l m n ń o ó p q r s t u ú v y ý z sh ch"
  :apostrophes => "a a' b d e f g g' h i i' j k l m n n' o o' p q r s s' c' t u u' v y y' z"
}

table own_spellings_of(preset: Preset) -> Str {
  :umlauts     => "ә=ä ғ=ğ ё=io и=i ия=ia й=i ң=ñ ө=ö у=u ұ=ū ү=ü ч=tş ш=ş щ=ştş і=ı ю=iu я=ia"
  :acutes      => "ә=á ғ=ǵ ё=ıo и=ı ия=ıa й=ı ң=ń ө=ó у=ý ұ=u ү=ú ч=ch ш=sh щ=sh і=i ю=ıý я=ıa"
  :apostrophes => "ә=a' ғ=g' ё=i'o и=i' ия=i'a й=i' ң=n' ө=o' у=y' ұ=u ү=u' ч=c' ш=s' щ=s' і=i ю=i'y' я=i'a"
}

pub fn cyrillic() -> Alphabet { built_in(cyrillic_letters) }

pub fn Preset.alphabet(self) -> Alphabet { built_in(letters_of(self)) }

pub fn Preset.spellings(self) -> List<Spelling> {
  var spellings = List<Spelling>()
  for pair in "{common_spellings} {own_spellings_of(self)}".words() {
    (before, some(after)) = pair.cut('=') else panic("each pair has an equals sign")
    spellings.push(Spelling { before, after })
  }

  order = keys.Order(cyrillic())
  spellings.sorted_by(spelling => order.ranks(spelling.before))
}

fn built_in(letters: Str) -> Alphabet {
  Alphabet.read(letters) catch _ { panic("a built-in alphabet has a mistake") }
}

# Reviews

## 2027-01-09, at b75cf5b

I drove the built page in Chromium, and found two bugs, both on paper. I found no lost data, no
panic and no fault in a proved rule.

**What I tried.** On 240 generated archives of series, namesakes and odd punctuation, under all
three alphabets and shuffled orders, a reader of my own followed every label and tab to its files
and acted out the moving list, with a trolley and without. By hand: odd lists and cell edits,
retyped orders, dragging a pin, Undo after replacing the archive, a copy cut short, two tabs (one
frozen), and a killed browser. I printed all four papers to A4 PDF, with up to 5,000 files.

### Bugs

**1. The label sheet misreads a label that has a letter which the alphabet lacks.**

- Input: the 2021 alphabet, drawers of 100 mm with 20% for growth, and Абай, Бюджет, Зайсан and
  COVID-19, each 40 mm. Print the drawer labels.
- Right: the sheet leads its reader to drawer 2 for COVID-19, since SPEC.md says that labels always
  lead to the right drawer. README.md files such a letter last, so the reader needs to know that.
- Seen: the labels are "A – B" and "Z – C". The sheet's order has no C, and nothing on it says where
  one goes. It does say that a label that seems to run backward is shortened, which makes this one
  "Z" to "Z C". So no label covers COVID-19, and a reader who puts C after B is sent to drawer 1.
  The Cabinets screen warns of the letter, but the paper doesn't. X and W are missing too, as in
  XX ғасыр.

**2. One long title chops the words and numbers in other rows of the printed index and moving list.**

- Input: with the default settings and no files, add this list. Print the index and the moving list
  on A4.

      БСН 990140000123; 300; 2
      БСН 990140000124; 300; 3
      Шаруашылық, 2001; 300; 6
      Шаруашылық, 2002; 300; 7
      Қазақстан Республикасы Үкіметінің қаулыларын орындау мәселелері бойынша жергілікті атқарушы органдармен және ведомстволық бағынысты ұйымдармен хат алмасу; 300; 1

- Right: the index gives the dividers as "BSN 990140000124" and "Şaruaşylyq, 2002", with each word
  whole, as their tabs read. A number in two pieces reads as two numbers, and the sheet has room.
- Seen, with / for a new line: "BSN / 9901400 / 00124" and "Şaruaşyl / yq, 2002". Under "Goes to",
  every row of the moving list is broken, as in "Drawe / r 3". The long title has 153 characters.

### For the owner to decide

These follow README.md, but could hurt a clerk.

- **A list with commas can take a volume for a thickness, with no warning.** "Есеп, 1, 20" and
  "Есеп, 2, 20" are added as two files called Есеп, 1 and 2 mm thick, in drawer 20. The plan then
  counts 3 mm where there are 40. Should the dialog show what it has read before it adds?
- **A series that goes by surname often still repeats its name.** Жеке іс, Мұқанов to Жеке іс,
  Сейітов is "Jeke ıs, M – Jeke ıs, S", though the ticket asks for as few of those as possible.
- **Some shortened labels still look like "2001 – 8".** Есеп, 2001 to Есеп, 2001, 8а is
  "Esep, 2001 – 8a". Хаттама 2001-01-10 to Хаттама 2001-08-15 is "Hattama 2001 – 08 15". The sheet's
  steps read both rightly, but at a glance they run to 2008.
- **Retyping the 2021 order in small letters respells titles, with no warning.** With "ı i" in place
  of "ı i/İ", İman becomes Iman, and is filed among the titles in ı. Typing the order in capitals is
  refused, with advice to give each letter "in its small form".
- **In the 2018 alphabet, capitals split a series.** МИНИСТРЛІК, 2002 is in drawer "M – MI", and
  Министрлік, 2001 and 2003 are in "Mı – Mın". You settled that I is filed as i, but the sheet
  gives both "I i" and "I ı" and doesn't say so.

The gaps in the guesses at today's drawer, for an empty drawer and for files with one old title,
are as README.md says. You've settled those.

## 2027-01-09, at 72e3957

A second review of the same code, on the screens where the clerk enters and corrects things. I found
three bugs, and no panic. The two above are still open.

**What I tried,** on the built page in Chromium: ticks, searches, sorts and pasted blocks in the
grid, spellings of whole names, the finder, odd settings, CSV files in four encodings, Undo on a
Cyrillic keyboard, an emulated touch screen, the Back button after another tab's change, full
storage, and printing in dark mode. Pasting, changing and removing thousands of files each took
under a second. About 12,700 random clicks, drags and keys raised no error and overfilled no drawer.

### Bugs

**1. Ticks pass to another archive's files, and "Remove ticked" removes those too.**

- Input: on the sample, choose "Save a copy" and then "Start with no files…". Add the list
  `Абай; 10` and `Бюджет; 10`, a line each, and tick both. Stay on the Files screen, and open the
  copy. Tick its top row, Ясауи кесенесі, and press "Remove ticked".
- Right: only Ясауи кесенесі goes, since no other file of this archive was ever ticked.
- Seen: Абай ауданы and Ақмола облысы go too. They are № 1 and № 2, at the bottom of 137 rows, so
  their ticks are out of sight. Nothing asks first, and the only sign is "Removed 3 files." Undo
  brings them back, but only if she notices before she leaves the page. "Return to the sample…"
  passes ticks on in the same way.

**2. On a touch screen, a double tap opens another file's cell.**

- Input: the sample, in Chromium's touch emulation at 1024 by 768. Tap Files, and don't scroll.
  Double-tap the thickness in the top row, Ясауи кесенесі. Replace it with 99, and press Enter.
- Right: Ясауи кесенесі is 99 mm thick, as it would be after a double click.
- Seen: the page jumps at the first tap, and the second opens the cell three rows down. Энергетика
  goes from 30 to 99 mm, and Ясауи кесенесі stays at 24. A first tap on a row's tick box makes the
  same jump, and ticks nothing. It also jumps at 390 by 800 and 1366 by 768, but not at 820 by 1180,
  where the whole grid is in view. I had no real touch screen to try.

**3. A spelling loses the capitals inside it, so names are misspelled on the folder labels.**

- Input: the 2021 alphabet, and the files Нұр-Сұлтан қаласы and ҚазМұнайГаз АҚ. Add the spellings
  Нұр-Сұлтан → Nur-Sultan and ҚазМұнайГаз → KazMunayGas. Look at the folder labels and the index.
- Right: "Nur-Sultan qalasy" and "KazMunayGas AQ". The Alphabets screen says to "change whatever
  your instructions spell differently", and both the titles and the spellings have those capitals.
- Seen: "Nur-sultan qalasy" and "Kazmunaygas AQ", while the table goes on showing the spellings as
  they were typed. Нью-Йорк → New York gives "New york". Without the added spellings the capitals
  are kept, as in "Nūr-Sūltan qalasy". The order of the files isn't affected.

### For the owner to decide

- **A Latin letter that looks like a Cyrillic one misplaces a file in the old order.** Typed with a
  Latin I, "Iс жүргізу" comes after Ядро in the index. In an archive of four drawers, with each
  first file and the last entered, the moving list looked for it in drawer "≈ 5" and not 3. Only the
  Alphabets screen points the letter out, and it offers to add it without naming the title. Should
  the Files screen or the papers warn of it?
- **A missing space takes a file out of its series.** Punctuation is ignored, so "Есеп,2002" is filed
  after "Есеп, 2003", and Абай comes between "А. Байтұрсынов, 2" and "А.Байтұрсынов". The label
  sheet doesn't say that filing is word by word, or that punctuation doesn't count.
- **Roman numerals are taken as letters.** "IX том" is filed before "V том". Typed in Cyrillic,
  "ХІХ ғасыр" is respelled "HIH ğasyr", with no warning.
- **With your 69 drawers, the chart shows no labels and no drawers' numbers,** even in a window
  1,920 pixels wide. The ticket names the chart as a place for labels, and README.md says that it
  shows the start of a long one.

## Since then

The five bugs above are fixed, and the owner has settled the questions. README.md has the rules.

# Refiling in a New Alphabet

When a ministry changes the alphabet on its files, neighbors in a drawer may end up cabinets apart.
This page is for the clerk who has to move them. It re-sorts an archive under its new spellings,
divides it into cabinets, drawers and dividers, and prints the papers for the move. It has no
server, and keeps the archive in the browser.

## Running it

The page is written in Stet, whose pages are experimental. It has been tried only in Chromium.

    stet run --watch    # serves it at http://127.0.0.1:8080
    stet test           # runs the tests, which need Chromium
    stet prove          # proves the claims
    stet release        # writes the site to site/dist

## From a list of files to the printed papers

1. The page opens on a made-up archive. Press **Start your own**, and then **Remove all**.
2. On the **Files** screen, press **Add a list…**, paste these lines, and press **Add 6 files**.
   Each line has an old title, its thickness in millimeters, and the drawer that it's in today.
   The same screen adds files one at a time, and corrects them.

       Абай; 150; 1
       Вагон; 150; 1
       Дала; 150; 2
       Елтай; 70; 2
       Шу; 150; 3
       Эльтай; 70; 3

3. The **Alphabets** screen offers Kazakh's Latin alphabets of 2021, 2018 and 2017, and lets you
   change any spelling or reorder the letters. Leave it at 2021.
4. The **Cabinets** screen says "4 of 6 files change drawers". The drawers are "A – D", "E – Ş" and
   "V", and hold 300, 290 and 150 mm. Here you can also move the dividers, and change the drawers'
   depth of 400 mm and their 20% of room for growth.
5. On the **Print** screen, choose a paper and press **Print this**. There are drawer labels, folder
   labels, a moving list and an index. The index gives Эльтай as Eltai, № 6, in cabinet 1, drawer 2,
   behind divider E. The moving list takes out Вагон, Дала, Шу and Эльтай, and puts them in like so:

   | Into drawer | New title | № | Where              |
   |-------------|-----------|---|--------------------|
   | 1           | Dala      | 3 | Behind Abai (№ 1)  |
   | 2           | Eltai     | 6 | Behind Eltai (№ 4) |
   | 2           | Şu        | 5 | Behind Eltai (№ 6) |
   | 3           | Vagon     | 2 | At the front       |

If you can't take all the files out at once, enter what your trolley holds on the Print screen, and
the move is planned in trips.

## What is proved, and what is only tested

The page's main promises are proved for any archive, tables and dividers:

- Every file has exactly one place, and its new title comes from its own old title by the archive's
  own tables.
- Files stand in the order of their new titles, then their old titles, and then their numbers. So
  titles that come to be spelled alike stay separate files.
- A drawer's or a cabinet's label covers all of its files and no others. Two drawers' labels never
  overlap, even on a title that isn't yet on file, and nor do two cabinets'.
- A file is behind the last divider whose tab doesn't come after it, and that's in its own drawer.
- No drawer holds more than its depth.

So is each rule below that begins with **Proved**. A rule that begins with **Checked** is tested by
the page on every call, and it's proved that the page gives no answer that breaks it.

The proofs about order and labels are about *keys*, the lists of numbers that titles are sorted by.
**Respelling a title, turning it into a key and writing a label's words are only tested.** The
proofs don't rule out an error that stops the page from answering, and they say nothing of how
typing is read, which change a button makes, or what's drawn or printed.

Every other rule is only tested, in these ways:

- Respelling, the order, the choice of breaks, moves of dividers, shortened labels, guesses and the
  choice of trips are compared with plain models on generated input.
- A separate reader, who has only the labels' words and the alphabets, has to find each file of
  generated archives. She's also tried with only the letters that the printed sheet gives her. The
  sheet's other advice is only looked for.
- The moving list and the trips are acted out line by line, and have to end in the plan.
- Page tests read back the screens and the papers. Touch is tried only in Chromium's imitation of
  it, and printing at A4's width in one font. A killed browser is imitated, and was tried by hand.

The ranges of typed figures are checked as the page runs. So is each saved archive, whose files must
have different numbers, fit the depth and be within the limit.

## The rules

### Files and changes

- **Proved:** a file with a valid title and figures is refused only if it's thicker than a drawer,
  it has been removed, or the archive is full or out of numbers.
- **Proved:** adding, correcting or removing files, or setting the depth, the spellings or a
  ready-made alphabet, changes nothing else, except that a removed file's dividers go with it. The
  page may then refill the cabinets and stamp the new files, as described below.
- **Proved:** starting over needs a yes, clears the files and dividers, numbers from 1 again, and
  keeps all else. Removing files never frees a number.
- "Return to the sample…" also resets the tables and every setting, and clears the trolley.
- A list may have tabs, semicolons or commas. Its first row is headings if it has no figures. A row
  that looks like a slip, such as "Шу, 2,5", stops the list. But "Том, 2, 15" is 2 mm in drawer 15,
  so quote a title that has a comma. Thicknesses are whole millimeters.
- Each change is saved at once, where it outlasts a killed browser. Undo takes back each of the last
  100 changes. The Archive menu saves and opens a copy.
- What's typed and not yet added stays until the page is reloaded, but an order that's being retyped
  goes at Cancel or Escape.
- Ticks, a half-typed cell, a block of cells and a picked file or divider all go whenever the
  archive is replaced, in any tab or by Undo or Redo. A search clears the ticks too, but a
  correction or a sort doesn't.
- None of those passes to a later file with the same number, since each file also has a hidden
  *stamp*. **Proved:** stamping files changes only their stamps, and a number and a stamp find no
  other file.

### Spelling and order

- Filing is word by word, and ignores case and punctuation. A slash, a minus sign or any of
  Unicode's dashes parts words, but a soft hyphen doesn't.
- Numbers come before letters. They go by value at any length, and zeros in front don't count.
- A letter that the alphabet lacks is filed last, and is pointed out. Titles with no letter or
  number are filed first, as if spelled alike.
- A title is filed as its new spelling reads. If "sh" is a letter, сх is filed under it too, and a
  stressed а is filed as á. In the 2018 alphabet I is the capital of both i and ı, and is filed as
  i, so Иман is under i and иман under ı.
- Capitals follow the title's, so Шу is Shu and АҚШ is AQSH. But where a spelling replaces a mix of
  capitals and small letters, it's written as typed, and only its first letter follows the title's:
  Нұр-Сұлтан is Nur-Sultan. That doesn't apply to a spelling that's all in capitals on both sides,
  so ДЖ → DJ gives Djambul.
- Typed capitals give way where they'd move the file, which the page tests on every call. In the
  2018 alphabet, ҚР Министрі → QR Mınıstri gives QR MINISTRI, since Mı isn't filed where MI is.

### Drawers, dividers and pins

A divider either begins a drawer, or is a *card* inside one. A *refill* places the dividers afresh,
except for those that are *pinned*.

- Drawers all have one depth, are numbered straight through the cabinets, and are as many as it
  takes. Dividers count as having no thickness.
- **Proved:** a drawer begins at each drawer's divider, and otherwise only where the next file won't
  fit. There's a tab at the front of each drawer and at each card, and no other.
- A refill follows any change to titles, thicknesses, tables, depth, growth or spacing. Opening an
  archive isn't a change, so its dividers stay with their files, even if the order has changed.
- A refill weighs few drawers, short labels and even loads, and may use a drawer more to get shorter
  labels, in which a number counts as one letter. It uses the room for growth only for one thick
  file, or to keep together files that are spelled alike. By hand you may use all of that room.
- You can drag a divider's tab, or pick a file to put a divider in front of it. A pin stays with the
  file behind it.
- **Proved:** a refill keeps every pin and makes none, and "Unpin all" leaves none. A moved divider
  is pinned in its new place, and a refused move changes nothing. Moving, pinning or unpinning one
  changes no other saved divider. None of these changes anything but dividers.
- Every pin shows on a tab, and can be taken out by itself. If a drawer comes to begin at a pinned
  card, its tab shows that pin too and offers "Unpin the card". Left alone, the card comes back when
  the drawer's break moves on.

### Labels

- "Aq – Bal" covers all that begins with Bal too. A new title that falls between two labels goes in
  the earlier drawer.
- A number counts whole, so "Is 2" doesn't cover Is 25. **Proved:** no label or tab stops inside a
  number.
- An end in quotation marks is that title and no longer one. If a break parts files that are spelled
  alike, the labels give their old titles and numbers. A title with no letter or number is “…”.
- On labels and tabs, a title's dash is one space, and its quotation marks (« » “ ” „ ") and soft
  hyphens are left off. An end is always filed as its title is, so a dot parts what would then join
  into one letter or number: 2«5» is 2·5. Apostrophes stay, as does any mark that's part of a
  letter. Everywhere else a title keeps its punctuation.
- An order can't be typed with one of the labels' own marks (– “ … ·) in a letter. A saved archive
  that has one still opens, and the page and its papers warn of it until that order is retyped.
- A long label is set smaller, so that no word is broken unless it's longer than a line. If it still
  won't fit on a drawer's front, it's drawn across the top. The chart, the outline and a narrow tab
  show only its start.

### Shortened labels

Where both ends of a drawer's or a cabinet's label begin with words that are filed alike, the second
end leaves them out, with the punctuation after them: "Jyldyq esep, 2003 – 2004". This changes only
the words, alike on the screen and on paper. You read such a label in three steps:

1. It's shortened only if it seems to run backward, so that all that begins with its second end
   would be filed before its first. Read any other, such as "Astana A – P", as it stands.
2. Find the word of the first end that's filed nearest before the second end's first word, or the
   last of them if it's there twice. The second end takes over from that word. So "Esep, 2019,
   2 – 4" ends at Esep, 2019, 4, and "Esep, 2019, 2 – 2021" ends at Esep, 2021.
3. If there's no such word, add the second end on. So "Jyldyq esep – 2004" ends at Jyldyq esep 2004.

Every label that those steps read back rightly is shortened, and so "Astana A – Astana P" and
"Is 5/2 – Is 5/7" aren't. Nor is one whose second end would be just a number with fewer digits than
the number before the dash, as in "Esep, 2001 – 8".

**Checked:** a second end leaves out all of the whole words that both ends begin with, or none, and
none if either end is in quotation marks. With the same alphabets, two different labels never come
to have the same two ends. A shortened label covers no title if it's mistaken for a full one.

### Guesses at today's drawers

- Today's drawer is optional. Where it's blank, the page guesses, and marks the guess ≈. A file is
  taken to follow the one before it in the old order, starting from drawer 1, and files with one old
  title go by their numbers.
- Guesses go on to the next drawer when one is full. But they stay in a drawer between two files
  that are entered in it, and they never reach a higher drawer that's entered next: the one just
  before takes what's left, however full that makes it. After the last entered file nothing stops
  them.
- **Proved:** every guess is right if you enter the drawer of each drawer's first file, and of the
  very last file. For that, the whole archive has to stand in the order above, with no drawer empty
  or skipped. If one is, enter the last file before it too.
- The move takes the guesses to be right, and each drawer to be in the old order. **If a guess is
  wrong, a file may be left in the wrong drawer, or a drawer may have less room than expected.** So
  the moving list says how many files it leaves off on a guess, and a list of trips warns if any
  drawer is a guess.

### The move

- The moving list lifts as few files as it can. With no trolley, it takes them all out before it
  puts any back, so no drawer overflows.
- **Proved:** each file goes from its entered or guessed drawer to its drawer in the plan. Those
  left untouched are in the right drawers, and already in the new order. With no trolley, each other
  file is taken out once and put in once.
- **Proved:** files go in from front to back. Each goes behind the nearest earlier file of the plan
  that's already in its drawer to stay, or else at the front.

### Trips

The trolley holds from 50 to 5,000 whole millimeters, typed as plain digits. It's saved with the
archive, and moves no divider.

- **Checked:** trips lift the same files as the list with no trolley. Each is put in during the trip
  that takes it out, or else is set aside once on a table until a later one. No trip of two files or
  more overloads the trolley. A drawer that a trip puts a file into is within its depth when the
  trip ends, counting the files that have yet to leave.
- **Proved:** the trolley ends each trip empty.
- A trip takes files out in the order that they stand, and then puts them all in. The table comes
  after the drawers, both times. A file that's thicker than the trolley is carried alone, by hand.
- The table is a last resort, for a trip at whose start no file could go straight to its drawer and
  no two could change places.
- A drawer is finished by the last trip that touches it, and is called empty if the plan doesn't use
  it. One that no trip touches is named by none, and can be relabeled at any time.

There's always a list of trips, and the same archive and trolley give the same one, though it may
not have the fewest. If all that's left fits on the trolley, it's one trip. Otherwise a trip keeps
taking the first of these that it can:

1. A file whose drawer has room. Those between drawers that the trip has opened come first, and then
   those that move the most paper for each drawer opened. Of those between the same two drawers, it
   takes the thickest that fits.
2. Two files that can change places.
3. If no drawer has room for any file, one that's leaving the drawer that's nearest to having some.
   It takes the thinnest that makes enough room, or else the thickest. If that file's own drawer
   gains no room during the trip, the trip ends before it, or sets it aside if it had no other way
   to begin.

### The papers

- The sheet of drawer labels is enough to find a file. It gives the rules of filing and of reading a
  label as separate points, and the old order if a label or a tab names an old title.
- That sheet and the index give the new order, and say where the letters go that it lacks. They list
  in order those that the titles have, and say how a capital is filed if two letters share it or
  none has it.
- With a trolley, the index gives each file's trip, or both if it's set aside. Folder labels then
  come in the order that files are first taken out, with that trip's number, and those of files that
  stay come last.
- Words in the index and the moving list are whole on A4. One that barely has room is set smaller,
  down to 7 points. Only past that is it broken, at a dash or a slash if it has one, and never if it
  has 12 characters or fewer. The room is estimated, on the wide side.
- Printing doesn't freeze the plan, so a later change can put printed papers out of date. The Print
  screen says so, in a sentence that isn't printed.

### Keys and touch

- Enter or Space picks a divider's tab or a row of the outline, and Enter picks a title in the
  finder. Tab then goes to its first button that can be pressed, and Shift+Tab goes back.
- Escape closes those buttons and goes back to where you came from, as do Close and Take out if a
  key presses them. From there Tab goes on as usual.
- Left and Right on a divider's tab move it by one file.
- A tap or a click on a grid moves no row, even if its cell is partly out of sight. The keys do
  scroll to the current cell.

## Limits

- An archive has at most 5,000 files. At that size a change took a second or two here, and up to
  four with titles of 200 characters or a drawer for each file. Each paper appeared within a second,
  but the browser then took 15 seconds to lay out 120 trips for printing, and two minutes for 7,500.
- The ready-made tables weren't checked against the decrees. Their spellings of ё, ц, ч, щ, э, ю and
  я are common choices where an alphabet has no such letter.
- Roman numerals are letters, so IX is filed before V, and a Cyrillic ХІХ is respelled HIH.
- A Latin letter isn't the Cyrillic one that it resembles. A title with a Latin I for І is in
  another place in the old order, and so in the index and in the guess at today's drawer.
- A missing space joins words, so "Есеп,2002" is filed after "Есеп, 2003".
- A thickness of 1,200 is a fraction, which rounds up to 2 mm.
- If files with one old title were entered out of order, the guesses after them can be a drawer
  short.
- A chart of many drawers shows no labels or numbers.
- On the screen, the papers' columns are fixed, and may still break a long word.

## The code

site/src/rules has the rules and their claims, with no page in them. Start with `archive`, which is
all that the clerk enters. `spelling`, `keys` and `shelf` put the files in order, and `breaks`,
`packing`, `labels` and `shortening` lead to the `plan`. `moving` gives each file its journey,
`loading` chooses the trips, and `trips` checks them. The page's state is in desk.stet, picking.stet
and carrying.stet, and its screens are in site/src/views. Tests are beside what they test, and the
page tests share site/src/helpers.tests.

The page uses Stet's look, data table and grid, tree view, sortable list and dragging, undo, file
button, icons, tabs, dialogs, menus, toasts, tooltips, shortcuts and combobox. It leaves out
extra/tree_view/movable, which moves an item with all that it holds, because here a divider moves
past the files. It also leaves out extra/panes, whose panes scroll separately, because here the
drawers scroll with the page.

# Refiling in a New Alphabet

When a ministry changes the alphabet on its files, neighbors in a drawer may end up cabinets apart.
This page re-sorts an archive under its new spellings, divides it into cabinets, drawers and
dividers, and prints the papers for the move. It has no server, and keeps the archive in the
browser. It's written in Stet, whose pages are experimental, and has been tried only in Chromium.

    stet run --watch    # serves it at http://127.0.0.1:8080
    stet test           # the page tests need Chromium
    stet prove
    stet release        # writes the site to site/dist

## Using it

It opens on a made-up archive. "Start your own" empties that.

1. **Files.** Enter each old title and its thickness, or paste a list from a spreadsheet. Give
   today's drawer for the first file of each drawer, and for the very last file too.
2. **Alphabets.** Start from Kazakh's Latin alphabet of 2021, 2018 or 2017. Change any spelling, and
   drag or retype the order of the letters.
3. **Cabinets.** See where each drawer's files go, and set the drawers' depth and the room for
   growth. Drag a divider's tab, or move it with the arrow keys. That pins it, and a refill works
   around it. Pick a file to put a divider in front of it.
4. **Print** the drawer labels, the folder labels, the moving list and the index. Enter how much
   the trolley holds, and the move is planned in trips.

**By keyboard,** Enter or Space picks a divider's tab or a row of the outline, and Enter a title in
the finder. Then:

- **Tab** goes straight to its first button that can be pressed, and **Shift+Tab** goes back.
- **Escape** from those buttons closes them, and goes back to the tab, row, finder or link that you
  came from. So do Close and Take out, if a key presses them. From there Tab goes on as usual.
- **Left and Right,** on a divider's tab, move it by one file at each press.

Each change is saved at once, where it outlasts a killed browser. Undo takes back each of the last
100. The Archive menu saves and opens a copy.

## The rules that it keeps

These are proved for any archive, tables and dividers. The files named are in site/src/rules.

A file is sorted by its *key*: its new title in the new alphabet's order, then its old title in the
old one's, and then its number. Each end of a label, and each tab, stands for the start of a key.
The rules about order and labels are proved of keys. **Respelling a title, turning it into a key and
writing a label's words are only tested.**

**The plan** (plan.stet and shelf.stet)

- **Every file has exactly one place.** None is lost or repeated, and each is in just one drawer.
- **A file's new title and key come from its own old title,** by the archive's own tables.
- **Files stand in the order of their keys,** so none is behind one whose new title comes later.
  No two keys tie, so titles that come to be spelled alike stay separate files.
- **The labels of two drawers, or of two cabinets, never overlap.** No key is covered by both, even
  that of a title not yet on file.
- **A drawer's or a cabinet's label covers all of its files, and no other file.** A file is behind
  the last divider whose tab doesn't come after it.
- **No label or tab stops inside a number.**
- **No drawer holds more than its depth.** An archive can't have a file that's thicker than that.
- **A drawer begins at each drawer's divider,** and otherwise only where the next file won't fit.
- **A file's divider is in the file's own drawer.** There's one at the front of each drawer, one at
  each *card* (a divider inside a drawer), pinned or not, and no other.

**Shortened labels** (shortening.stet)

The page reads each short form back, on every call, and writes the label in full if it comes out
differently. That a clerk would read it the same way, and that any is shortened, are only tested.

- **A second end leaves out only whole words that both ends begin with,** and all of them or none.
  It leaves out nothing if either end is in quotation marks.
- **Two different labels never come to have the same two ends,** even in different archives with the
  same alphabets. So a shortened label can't be taken for another, shortened or not.
- **A shortened label covers no title if it's mistaken for a full one,** so it never seems to
  overlap another.

**The move** (moving.stet and today.stet)

The move and the trips take each file to be in the drawer that was entered or guessed, and each
drawer to be in the old order. **If a guess is wrong, a file may be left in the wrong drawer, or a
drawer may have less room than the list expects.**

- **Each file goes from one drawer today to its drawer in the plan.** Today's is the one that was
  entered, or else is marked as a guess.
- **The files left untouched are in the right drawers, and already in the new order.**
- **With no trolley, every other file is taken out once and put in once.** They go in from front to
  back, each at the front of its drawer or behind its neighbor, as the plan has it.
- **Every guess is right if you enter the drawer of each drawer's first file, and of the very last
  file,** however full the drawers are. For that, the whole archive has to stand in the old order,
  with no drawer empty or skipped, and files with one old title in the order of their numbers.

**The trips** (trips.stet)

How trips are chosen isn't proved. So the first three rules are checked on every call, and it's
proved that the page gives no list that breaks them. That it always gives a list is only tested.

- **Trips lift the same files as the list with no trolley.** Each is taken out of today's drawer in
  one trip, and put into its own in that trip or a later one. If it's a later one, the file is set
  aside on a table until then, so none is set aside twice.
- **No trip of two files or more overloads the trolley.**
- **A drawer that a trip puts a file into is within its depth when that trip ends,** counting the
  files that have yet to leave it.
- **The trolley ends each trip empty.** What it took goes into drawers, from front to back, or onto
  the table.
- **A file goes behind one that's already in its drawer to stay.** That's the nearest such file
  before it in the plan. If there's none, it goes at the front.

**Changes** (archive.stet, arranging.stet, refilling.stet and tables.stet)

- **Refilling, moving a divider, pinning and unpinning change nothing but dividers.** The files,
  their numbers, the depth, the tables and the settings stay as they were.
- **A refill keeps every pin and makes none.** "Unpin all" leaves none.
- **Moving, pinning or unpinning a divider changes no other saved divider.** One that's moved is
  pinned in its new place, and a move that's refused changes nothing.
- **Starting over** clears the files and dividers, numbers from 1 again, and keeps all else. The
  page does it only after a yes to a question (site/src/app.stet).
- **Adding, correcting or removing files, or setting the depth, the spellings or a ready-made
  alphabet, changes nothing else,** except that a removed file's dividers go with it. But the page
  follows most such changes with a refill, which may move any unpinned divider, and it gives added
  files a *stamp*, which tells them from any that had their numbers before.
- **Stamping files changes no earlier file's stamp, and nothing else.** Looking a file up by its
  number and stamp finds no other. That ticks and corrections go by those is only tested.
- **A file with a valid title and figures is refused only if** it's thicker than a drawer, it has
  been removed, or the archive already has 5,000 files or has run out of numbers.

**Where the proofs stop.** They don't rule out an error that stops the page from giving an answer.
They say nothing of how what's typed is read, or of what's drawn or printed.

These are only tested:

- Respelling a title, and that its key follows the alphabet and takes numbers by value. These are
  compared with plain models, under ready-made and edited tables.
- A spelling's capitals, for every mix of them in three letters. That they don't change where a
  title is filed is checked on every call.
- The words on a label or a tab. A separate reader, which has only those words and the alphabets,
  has to find each file of generated archives. She's given punctuation and capitals, edited
  spellings and orders, numbers of up to 200 digits, every dash, and cabinets of 1 to 12 drawers.
- That the sheet of drawer labels has every letter and capital that this reader needs. The rules of
  filing that it gives in words are only looked for.
- Which labels are shortened, and what's left of their words, which are compared with a plain model.
  The same reader follows the steps under "How to read one", for titles on file and not.
- Which changes call for a refill, and that it leaves the room for growth and chooses the best
  breaks, which is compared with trying every choice on small archives.
- Which moves of a divider are allowed, and that the plan then has no other new break, which are
  compared with a plain model.
- The guesses when less is entered or a number is skipped, which are compared with a plain model.
- Acting out the moving list with no trolley: that it gives the plan, lifts the fewest files, and
  overflows no drawer as files are put in.
- That there's always a list of trips, that the table is a last resort, and that the last of the
  files go in one trip if they fit, which a plain model follows on generated drawers.
- Acting out the trips line by line: that files are taken out as they stand, that every drawer ends
  as planned, and that the drawers finished, the most on the table and the labels' order are right.
- That each saved pin shows and can be taken out alone, and where the keys take the focus.
- That no tick, open cell or picked file passes to another file, in one tab or two.
- That a tap moves no row, in Chromium's imitation of a touch screen. No real one was tried.
- That printed words are whole and on the sheet, in Chromium at A4's width, and in one font.
- Reading lists, finding a title, saving, Undo, which change each button makes, and all that the
  page draws. Killing the browser was tried by hand, since a test can only imitate that.

These are checked at run time: the ranges of what's typed, and, each time that a saved archive is
read, that its files have different numbers, fit the depth and are at most 5,000.

## Shortened labels

Where both ends of a drawer's or a cabinet's label begin with the same whole words, the second end
leaves them all out, with the space and punctuation after them: "Jyldyq esep, 2003 – 2004". Words
are the same if they're filed alike, and no part of a word or a number is left out. Only the words
change, alike on the screen and on paper. No file, divider or tab does, and nothing is saved.

**How to read one.** The sheet of drawer labels says this too.

1. A label is shortened only if it seems to run backward: all that begins with its second end would
   be filed before its first end. Numbers are filed before letters. Read any other as it stands.
2. Take the second end's first word, and find the word of the first end that's filed nearest before
   it, or the last of them if that word is there twice. The second end takes over from that word.
3. If no word is filed before it, the second end follows the whole of the first.

| The label                  | Its second end in full | Why                               |
|----------------------------|------------------------|-----------------------------------|
| Is 9 – 10                  | Is 10                  | 9 is nearest before 10            |
| Esep, 2019, 2 – 4          | Esep, 2019, 4          | 2 is nearest before 4             |
| Esep, 2019, 2 – 2021       | Esep, 2021             | 2019 is nearest before 2021       |
| Şarttar, B – M             | Şarttar, M             | B is nearest before M             |
| Jyldyq esep – 2004         | Jyldyq esep 2004       | no word is filed before 2004      |
| Astana A – P               | P                      | it doesn't run backward           |

**Which labels are shortened.** Every one that those steps read back rightly, and that doesn't look
like a number cut short. Labels must always lead to the right drawer, and that outranks brevity. So
these still repeat themselves, and are written in full:

- One that wouldn't run backward. "Astana A – Astana P" can't be "Astana A – P", which is already
  the label of a drawer that runs on to Pavlodar.
- One that would be read from the wrong word. "Is 5/2 – Is 5/7" can't be "Is 5/2 – 7", which is the
  label of a drawer that runs on to Is 7.
- One whose second end would be just a number, with fewer digits than the number before the dash.
  "Esep, 2001 – Esep, 2001, 8" is never "Esep, 2001 – 8".
- One with an end in quotation marks.

## Trolley trips

The trolley holds from 50 to 5,000 whole millimeters, typed as plain digits. It's saved with the
archive, can be undone, outlasts starting over, and moves no divider. While it's blank, the list
says to take every file out before putting any back. Otherwise it lifts the same files in trips.

- **A trip** takes files out in the order that they stand, and then puts them all in, drawer by
  drawer from front to back. The table comes after the drawers, both times.
- **Its files fit on the trolley.** One that's thicker is carried by hand, alone. If all that's left
  fits, it's one trip.
- **A file goes only into its own drawer, and only if there's room,** counting files that have yet
  to leave. It goes at the front, or behind a file that's there to stay.
- **The table is a last resort,** for a trip at whose start no file could go straight to its drawer
  and no two could change places. No file is set aside twice.
- **A drawer is finished** by the last trip that touches it, and called empty if the plan doesn't
  use it. If any file's drawer is a guess, the list warns that the room rests on guesses.
- **The index** gives each file's trip, or both if it's set aside. **Folder labels** come in the
  order that files are first taken out, with that trip's number, and then those of files that stay.

**How trips are chosen.** Each is loaded until nothing more can go, with no thought for the next, so
they needn't be the fewest. The same archive and trolley always give the same trips. At each turn
the trip takes the first of these that it can:

1. A file whose drawer has room, counting the room that this trip has made. Files that go between
   drawers that it has already opened come first, and then those that move the most paper for each
   drawer opened. Of those between the same two drawers, it's the thickest that fits.
2. Two files that can change places.
3. If no drawer has room for any file, one that's leaving the drawer that's nearest to having some.
   It's the thinnest that makes enough room, or else the thickest. It's put in if its own drawer
   gains room during the trip. If not, it's set aside where the trip had no other way to begin, and
   otherwise the trip ends before it.

## What it decides for you

The brief leaves these open.

- **Order.** Filing is word by word, and ignores case and punctuation. A slash or a dash parts
  words. A dash is any character of Unicode's dash punctuation, such as a non-breaking hyphen, or
  the minus sign. Numbers come before letters, by their whole value at any length, and zeros in
  front don't count. A letter that the alphabet lacks is filed last, and pointed out. Titles that
  are spelled alike go by old title, and then by number.
- **A title is filed as its new spelling reads.** If "sh" is a letter, then с followed by х is filed
  under it too. In the 2018 alphabet I is the capital of both i and ı, and is filed as i, since a
  label's reader has only the letters to go by. So Иман is under i, and иман under ı. An а with a
  stress mark becomes á, and is filed as that letter.
- **Capitals** follow the title's, so Шу is Shu and АҚШ is AQSH. But where the part that a spelling
  replaces has both capitals and small letters, the new side is written as it was typed, and only
  its first letter follows the title's: Нұр-Сұлтан is Nur-Sultan. There are two exceptions. One is a
  spelling with both sides wholly in capitals, so ДЖ → DJ gives Djambul. The other is where the
  typed capitals would move the file. In the 2018 alphabet ҚР Министрі → QR Mınıstri gives
  QR MINISTRI, since Mı isn't filed where MI is.
- **The ready-made tables are a starting point.** They weren't checked against the decrees, and
  their spellings of ё, ц, ч, щ, э, ю and я are common choices where an alphabet has no such letter.
- **Labels.** "Aq – Bal" covers all that begins with Bal too, but a number counts whole, so "Is 2"
  doesn't cover Is 25, and no label or tab stops inside a number. An end in quotation marks is that
  title and no longer one. If a break parts files that are spelled alike, the labels give their old
  titles and numbers. A new title that falls between two labels goes in the earlier drawer.
- **Punctuation on labels.** On the labels of cabinets, drawers and dividers, a title's dash of any
  kind is one space, and its quotation marks (« » “ ” „ ") are left off. Apostrophes stay.
  Everywhere else a title keeps its punctuation. An end is always filed as its title is, so:
  - A dot parts what would otherwise join into one letter or number: 2«5» is written 2·5.
  - A soft hyphen doesn't part words in filing. It's left off, and not made a space.
  - A mark that the alphabet has as part of a letter stays. But an order can't be typed with one of
    the labels' own marks (– “ … ·) in a letter. A saved archive that has one is still read, and the
    page and its papers warn that the labels may mislead until that order is retyped.
  - Titles with no letter or number are filed first, as if spelled alike, and are written “…”.
- **The sheet of drawer labels is enough to find a file.** It and the index give the new order, and
  say that a letter which the alphabet lacks comes after its last. They list, in filing order, those
  that the new titles have, and say how a capital is filed if two letters share it or none has it.
  The sheet also gives the rules of filing and of reading a label, as separate points. If a label or
  a tab names an old title, it gives the old order too.
- **Long labels** are set smaller, so that no word is broken unless it's longer than a line. One that
  still won't fit on a drawer's front is drawn across the top of that drawer. The chart, the outline
  and a narrow tab show only the start of one.
- **Words in the index and the moving list** are whole on A4. One that barely has room is set
  smaller, down to 7 points, and only past that is it broken, at a dash or a slash if it has one.
  One of 12 characters or fewer is never broken. The room is estimated, on the wide side, since the
  font depends on the device. On the screen the columns are fixed, and may still break a long word.
- **Breaks.** A refill weighs few drawers, short labels and even loads, and may use a drawer more
  to get shorter labels, in which a number counts as one letter. It uses the room for growth only
  for one thick file, or to keep files that are spelled alike together. By hand you may use all of
  that room, but no more.
- **Refills** follow any change to titles, thicknesses, tables, depth, growth or spacing. Moving a
  divider by hand moves no other. A pin stays with the file behind it, and goes if that's removed.
  Opening an archive isn't a change. If an earlier version filed it in another order, its dividers
  stay with their files until the next refill.
- **Every pin shows on a tab, and can be taken out by itself.** If a drawer comes to begin at the
  file behind a pinned card, the drawer's tab shows that pin too, and picking it offers "Unpin the
  card". Left alone, the card comes back when the drawer's break moves on.
- **Drawers** are all the same depth, are numbered straight through the cabinets, and are as many
  as it takes. Dividers count as having no thickness, and a folder's is in whole millimeters.
- **Today's drawer** is optional. Where it's blank, the file is taken to follow the one before it in
  the old order, starting from drawer 1, and the guess is marked ≈. Guesses go on to the next number
  when a drawer is full. But if the next file that's entered has a higher number, they never reach
  it: the drawer just before takes whatever is left, however full that makes it. Between two files
  of one drawer they stay in it. After the last entered file nothing stops them, which is why to
  enter the very last. An empty drawer or a skipped number looks like one with no file entered, so
  enter the last file before it too.
- **Files with one old title** stand in the order of their numbers, whatever their drawers today.
  So if they were entered out of order, the guesses after them can be a drawer short.
- **Printing doesn't freeze the plan.** A later change can move dividers and put printed papers out
  of date. The Print screen says so, in a sentence that isn't printed.
- **The moving list** takes each drawer to be in the old order, and lifts as few files as it can. It
  says how many it leaves off on a guess. A drawer that no trip touches is named by none, and can be
  relabeled at any time. "Return to the sample…" clears the trolley, as it resets each setting.
- **Files' numbers** begin again at 1 after "Start your own" or "Start with no files…", which keep
  the tables and the settings. Removing ticked files never frees a number.
- **Ticks** go whenever the archive is replaced, in this tab or another, or by Undo or Redo. So do a
  half-typed cell, a block of cells and what's picked among the cabinets. None of them passes to a
  file that's given the same number later. A search clears the ticks too, but a correction or a sort
  leaves them.
- **A tap or a click on a grid moves no row,** even if its cell is partly out of sight. The keys do
  scroll to the current cell.
- **Lists** may have tabs, semicolons or commas. The first row is headings if it has no figures. A
  row that looks like a slip stops the list, as "Шу, 2,5" does. But "Том, 2, 15" is taken as 2 mm in
  drawer 15, so quote a title that has a comma.
- **What's typed and not yet added** stays in its form or list until the page is reloaded. An order
  that's being retyped goes at Cancel or Escape.
- **Size.** An archive has at most 5,000 files. At that size a change took up to a second here, and
  up to three with titles of 200 characters or a drawer for each file. With a trolley, the moving
  list, the index and the folder labels each appeared within a second. The browser then took 15 s to
  lay out 120 trips for printing, and two minutes for 7,500.

## Limits

- Roman numerals are letters, so IX is filed before V, and a Cyrillic ХІХ is respelled HIH.
- A Latin letter isn't the Cyrillic one that it resembles. A title with a Latin I for І is in
  another place in the old order, and so in the index and in the guess at today's drawer.
- A missing space joins words, so "Есеп,2002" is filed after "Есеп, 2003".
- A thickness of 1,200 is a fraction, which rounds up to 2 mm.
- A chart of many drawers shows no labels or numbers.

## The code

site/src/rules has the rules, with no page in them. They run from `alphabet`, `spelling` and `keys`
through `shelf`, `breaks`, `packing`, `labels` and `shortening` to `plan` and `moving`. Then
`loading` chooses the trips, and `trips` checks them and makes their lines. `fitting` fits a
printed table's words to the sheet. The state is in desk.stet, picking.stet and carrying.stet, and
the screens are in site/src/views.

It uses Stet's look, data table and grid, tree view, sortable list and dragging, undo, uploads'
file button, icons, tabs, dialogs, menus, toasts, tooltips, shortcuts and combobox. It leaves out:

- extra/tree_view/movable, which moves an item with all that it holds. Here the alphabet fixes the
  files' order, and a divider moves past them.
- extra/panes, whose panes fill a box and scroll separately. Here the drawers scroll with the page,
  and the outline goes above them on a phone.

# Refiling in a New Alphabet

When a ministry changes the alphabet on its files, neighbors in a drawer may end up cabinets apart.
This page re-sorts an archive under its new spellings, divides it into cabinets, drawers and
dividers, and prints the papers for the move. It has no server, and keeps the archive in the
browser. It's written in Stet, whose pages are experimental, and has been tried only in Chromium.

    stet run --watch    # serves it at http://127.0.0.1:8080
    stet test           # the page tests need Chromium
    stet prove
    stet release        # writes the site to site/dist

## Using it

It opens on a made-up archive. "Start your own" empties that.

1. **Files.** Enter each old title and its thickness, or paste a list from a spreadsheet. Give
   today's drawer for the first file of each drawer, and for the very last file too.
2. **Alphabets.** Start from Kazakh's Latin alphabet of 2021, 2018 or 2017. Change any spelling, and
   drag or retype the order of the letters.
3. **Cabinets.** See where each drawer's files go, and set the drawers' depth and the room for
   growth. Drag a divider's tab, or move it with the arrow keys. That pins it, and a refill works
   around it. Pick a file to put a divider in front of it.
4. **Print** the drawer labels, the folder labels, the moving list and the index.

Undo takes back each of the last 100 changes. The Archive menu saves and opens a copy.

## The rules that it keeps

These are proved for any archive, tables and dividers, in site/src/rules/plan.stet. A file's *key*
is its new title, old title and number, turned into the letters' places in their alphabets.

- **Every file has exactly one place.** None is lost or repeated, each is in just one drawer, and
  they stand in the order of their keys, with no ties.
- **Titles that come to be spelled alike stay separate files,** since their keys still differ.
- **Drawer labels never overlap.** No key is covered by two, even that of a title not yet on file.
- **A drawer's label covers the keys of all its files, and of no others.**
- **No drawer holds more than its depth.** An archive can't have a file that's thicker than that.
- **A refill keeps every pinned divider** (refilling.stet), and a file that has a drawer's divider
  in front of it is first in its drawer.
- **Every guess at today's drawer is right** (today.stet), however full the drawers are, if the files
  stand in the old order, no drawer's number is skipped, and the drawers of each drawer's first file
  and of the very last file are entered. Sorting the files into the old order is only tested.

These are only tested:

- Respelling a title, and turning it into a key. So it's a test, and not a proof, that the keys'
  order is the entered alphabet's.
- The words on a label, and the labels of cabinets and dividers. A separate reader, which has only
  those words and the alphabets, has to find each file of generated archives, whatever punctuation
  or capitals their titles have.
- That a refill leaves the room for growth and chooses the best breaks, which is compared with
  trying every choice on small archives.
- The guesses when less is entered or a number is skipped, which are compared with a plain model.
- That following the moving list gives the plan, with no drawer overflowing as files are put in.
- Reading lists, saving, and all that the page draws and does.

## What it decides for you

The brief leaves these open.

- **Order.** Filing is word by word, and ignores case and punctuation. A hyphen or a slash parts
  words. Numbers come before letters, by value up to nine digits. A letter that the alphabet lacks
  is filed last, and pointed out. Titles that are spelled alike go by old title, and then by number.
- **A title is filed as its new spelling reads.** If "sh" is a letter, then с followed by х is filed
  under it too. In the 2018 alphabet I is the capital of both i and ı, and is filed as i.
- **The ready-made tables are a starting point.** They weren't checked against the decrees, and
  their spellings of ё, ц, ч, щ, э, ю and я are common choices where an alphabet has no such letter.
- **Labels.** "Aq – Bal" covers all that begins with Bal too, but a number counts whole, so "Is 2"
  doesn't cover Is 25. An end in quotation marks is that title and no longer one. If a break parts
  files that are spelled alike, the labels give their old titles and numbers. A new title that falls
  between two labels goes in the earlier drawer.
- **Punctuation on labels.** On the labels of cabinets, drawers and dividers, a title's hyphen or
  dash (- – —) is one space, and its quotation marks (« » “ ” „ ") are left off. Apostrophes stay.
  Everywhere else a title keeps its punctuation. An end is always filed as its title is, so:
  - A dot parts what would otherwise join into one letter or number: 2«5» is written 2·5.
  - Rarer dashes, such as a non-breaking hyphen or a minus sign, don't part words in filing. They're
    left off, and not made a space.
  - A mark that the alphabet has as part of a letter stays.
  - Titles with no letter or number are filed first, as if spelled alike, and are written “…”.
- **Long labels** are set smaller, so that no word is broken unless it's longer than a line. One that
  still won't fit on a drawer's front is drawn across the top of that drawer. The chart, the outline
  and a narrow tab show only the start of one.
- **Breaks.** A refill weighs few drawers, short labels and even loads, and may use a drawer more
  to get shorter labels. It uses the room for growth only for one thick file, or to keep files that
  are spelled alike together. By hand you may use all of that room, but no more.
- **Refills** follow any change to titles, thicknesses, tables, depth, growth or spacing. Moving a
  divider by hand moves no other. A pin stays with the file behind it, and goes if that's removed.
- **Drawers** are all the same depth, are numbered straight through the cabinets, and are as many
  as it takes. Dividers count as having no thickness, and a folder's is in whole millimeters.
- **Today's drawer** is optional. Where it's blank, the file is taken to follow the one before it in
  the old order, starting from drawer 1, and the guess is marked ≈. Guesses go on to the next number
  when a drawer is full. But if the next file that's entered has a higher number, they never reach
  it: the drawer just before takes whatever is left, however full that makes it. Between two files
  of one drawer they stay in it. After the last entered file nothing stops them, which is why to
  enter the very last. An empty drawer or a skipped number looks like one with no file entered, so
  enter the last file before it too.
- **The moving list** takes each drawer to be in the old order, and lifts as few files as it can.
- **Files' numbers** begin again at 1 after "Start your own" or "Start with no files…", which keep
  the tables and the settings. Removing ticked files never frees a number.
- **Size.** An archive has at most 5,000 files. At that size a change took up to a second here.

## The code

site/src/rules has the rules, with no page in them. They run from `alphabet`, `spelling` and `keys`
through `shelf`, `breaks`, `packing` and `labels` to `plan` and `moving`. The state is in desk.stet,
picking.stet and carrying.stet, and the screens are in site/src/views.

It uses Stet's look, data table and grid, tree view, sortable list and dragging, undo, uploads'
file button, icons, tabs, dialogs, menus, toasts, tooltips, shortcuts and combobox. It leaves out:

- extra/tree_view/movable, which moves an item with all that it holds. Here the alphabet fixes the
  files' order, and a divider moves past them.
- extra/panes, whose panes fill a box and scroll separately. Here the drawers scroll with the page,
  and the outline goes above them on a phone.

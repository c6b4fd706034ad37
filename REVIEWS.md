# Reviews
Each review describes the commit that it names. Since the two below:
- These were fixed: the withheld image, the stray byte in a thumbnail, the PNG with two pictures or
  none, the pasted credit, and one officer undoing another's periods.
- The owner kept two as they were, and README.md now has them as rules: a search that finds a letter
  without its mark, and two forms of a kanji making one credit.
- The owner left the other gaps as they are.

## 2027-01-08, at 51e3127
Three small bugs. None loses data, and the rights themselves came out right in everything that I tried.

### Bugs, worst first
Each starts from examples/poster.json and README.md's region `eu`. Visitors ask for display there.

**1. A pasted credit can appear twice.**
- Input: change the caption layer's credit to `"\u202dCity Museum\u202c"`, and release the poster. Those
  are invisible left-to-right marks, and the line looks just like the photograph's "City Museum".
- Right answer: three credits. SPEC.md has each appear exactly once, and README.md says that two lines
  are one if they differ only in "an invisible mark that leaves the letters as they are".
- It sent four, with "City Museum" first and last. With `\u202a` in place of `\u202d`, it sent three.
- `"Tate"` also appeared beside `"Ta\u034fte"` and `"Ta\u2063te"`. And though a ligature is to make no
  difference, `"Rijksmuseum"` appeared beside `"R\u0133ksmuseum"`, which has the Dutch ligature "ĳ".

**2. A PNG with two pictures, or with none, is accepted and published.** It takes a handmade file.
- Input: an 800 by 600 PNG without its last 12 bytes (IEND), followed by a 3,000 by 2,000 PNG without
  its first 8 (the signature). Upload it as `front`, which is permitted up to 800, and release it.
- Right answer: 415. README.md refuses a file that "isn't laid out as a PNG", and a PNG has one header.
  The larger picture isn't in metadata, and a JPEG with a second frame is refused for just this risk.
- It answered 201, recorded 800 by 600, and sent a visitor the whole file, with both pictures.
- A file of just a signature, IHDR and IEND, with no picture data, also got 201 and was sent.

**3. A search splits some signs that Unicode can write in two ways.**
- Input: save the title "ज़मीन", whose first sign is U+095B, or U+091C U+093C. Search for "ज" (U+091C).
- Right answer: nothing. NOTES.md says that such a sign "is one sign, and is never split", as "か"
  doesn't find "が". U+093C isn't among the accents that are ignored.
- Both lists found the record. "ש" (U+05E9) finds the title U+FB2A too. A reader might welcome that,
  so the owner may prefer to narrow the rule.

### Known gaps that could hurt, for the owner to decide
- **Metadata carries a larger picture past a size limit.** An 800-pixel JPEG with a 3,000-pixel one in
  its Photoshop segment (APP13) was accepted, and sent whole to a visitor. So was a PNG with that
  JPEG in its Exif chunk (`eXIf`), although the same in a JPEG's Exif data is refused.
- **A short range that crosses a century opens early, with no warning.** With 125 years after
  creation, a work from "1899-03" has been on view since 2025. Written "1899..1903", it opens in 2029.
- **A late approval undoes a withdrawal.** An officer approves revision 1, and a cataloger withdraws
  it. The same approval, sent again with no `idempotency-key`, gets 200 and puts it back on view.
- **Searches slow down on text that isn't ASCII, and need no sign-in.** With 30,000 records that each
  have a Russian caption of 1,400 characters, one that finds nothing took 1 second, and 16 at once took 5.

### What I tried, with nothing else found
- An independent model of the rules, against 250 random records with uncertain dates and shared and
  suspended agreements, after a restart. It agreed on parts, sizes, credits, downloads, searches, an
  agreement's records and 2,016 events, in two regions, for every use, and through small pages.
- README.md's sessions. Malformed JSON, dates, cursors and queries, and the years 0000 and 9999.
- A stranger and a cataloger on officers' and admins' routes, and a disabled account.
- A repeated write across a restart, 16 edits of one revision at once, 12 uploads of 40 MB at once, and
  a kill while eight callers saved. All 598 releases that had been acknowledged kept their images.
- Images of 50 MB, a slow download, a withdrawal during one, HEAD and `If-None-Match` after a
  withdrawal, and a stored file that was cut short, which got 503.
- 300 records near the size limit, 200 agreements near theirs, and `/upcoming` over 30,000 records and
  31 regions, which took under a second.

I didn't try a full disk, or midnight on the running server.

## 2027-01-08, a second look, at 4f88ff5
Three more bugs. The first can publish a withheld image after an ordinary edit, and the others are
small. The code hasn't changed since the review above, so its findings are still open.

### Bugs, worst first
Each starts from examples/poster.json and README.md's region `eu`. Visitors ask for display there.

**1. A withheld image is published under another photograph's rights, if that one takes its name.**
- Input: give the poster two photographs. `p1` has one layer, a photograph by a living author with no
  permissions. `p2` has the layers of the example's `front`. Upload a different 800 by 600 PNG to each,
  and release it. `p1`'s image gets 404, as it should. Now, in one edit, remove `p1` and rename `p2` to
  `p1`. Approve that revision.
- Right answer: a draft with no images, and still 404. NOTES.md says that "renaming or removing a
  photograph drops its images from the draft", and nobody has permitted the first file.
- It kept the removed photograph's image, and dropped the other. A visitor was sent the withheld file,
  credited to "City Museum". It takes an officer's approval, but the draft's layers are all correct,
  and it lists just `p1`, 800 by 600, so only opening the file would show the mistake.
- The same happened on renaming `front` to `old-front` and `spare` to `front` in one edit.

**2. One stray byte gets a larger Exif thumbnail past the check.** It takes a handmade or damaged file.
- Input: an 800 by 600 JPEG whose Exif directory names a 2,000 by 1,500 JPEG as its thumbnail, with one
  zero byte added after the thumbnail's first segment. Upload it as `front`, and release it.
- Right answer: 415 `large_thumbnail`, as it gets without that byte. README.md refuses a JPEG "whose
  Exif data holds a JPEG with a greater longer side", and `front` is permitted only up to 800.
- It answered 201 and sent a visitor the file. Go's standard decoder read the thumbnail from that
  download at 2,000 by 1,500. The bytes FF D0 or FF 01 before a thumbnail's frame got 201 too.

**3. A credit is lost in another whose name has a different form of a kanji.**
- Input: set the photograph layer's credit to `"\u585a本 一"`, and the caption layer's to
  `"\ufa10本 一"`. Those are two forms of 塚, which Japanese names tell apart.
- Right answer: four credits. README.md lists the differences that make no new credit, and then says
  "Nothing else is evened out". This isn't a capital, an accent, a ligature or an invisible mark.
- It sent three, without the caption's. "神田" and `"\ufa19田"` became one too, as did "Θρᾴκη" and
  "Θράικη". Unicode counts those kanji as equivalent, so the owner may prefer to widen the rule.

### Gaps that could hurt, for the owner to decide
- **One officer can undo another's periods, with no warning.** A region has no revision, as records and
  agreements have. One request raised a region's period for artworks from 50 years to 70. Another, made
  from an older copy just to change the region's name, got 200, and opened the poster at any size.
- **A late lift undoes a newer suspension.** Suspend an agreement, lift that, and suspend it again. The
  same lift, sent again with no `idempotency-key`, gets 200 and ends the second suspension.
- **Old terms can replace a new agreement's.** Once an agreement has been deleted and another saved
  under its code, a `PUT` that names the first one's revision 1 gets 200, and replaces the second's terms.
- **A huge agreement can't always be suspended when memory is full.** With `STET_MEMORY=200M` used up,
  suspending one of 620 KB got 507, even for the admin, and its photograph stayed on view. One of 140 KB
  worked, and so did both with 1 GB used up.

### What I tried, with nothing else found
- Full memory: reading, signing in, withdrawing, setting periods and disabling an account all worked,
  and a restart had every record that had been acknowledged.
- A journal that was cut short in four places or had a bit flipped, and a second server on the same
  data. Each refused to start, so no withdrawal was undone. Data reached through a link worked.
- Downloads of 49 MB that took six minutes, from records of up to 1,000 layers, and a request for a range.
- Pages of a search, while four callers withdrew and released its records, and pages that end early
  because their records are large. No record came twice, and none that stayed released was missed.
- 24 uploads to one photograph at once, a chunked upload, one that broke off, and the same file in two
  records, of which one was deleted before a restart.
- About 40 near misses of a size, a term, a territory or a date, such as `{"any_size": false}` and a
  repeated field. A repeated `region`, very long ids and cursors, and 230 staff accounts.
- Searches in Greek, Turkish, Vietnamese, Georgian and Japanese, and captions of 10,000 combining marks.

I didn't try midnight on the running server, or a disk that's really full. With a limit on file size in
its place, nothing was lost, but a suspension and a withdrawal got 507. That doesn't test README.md's
promise, since under such a limit the store can't use the disk space that it keeps in reserve.

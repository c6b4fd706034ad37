# Reviews

## 2027-01-08, at 51e3127
Three small bugs. None loses data, and the rights themselves came out right in everything that I tried.

### Bugs, worst first
Each starts from examples/poster.json and README.md's region `eu`. Visitors ask for display there.

**1. A pasted credit can appear twice.**
- Input: change the caption layer's credit to `"\u202dCity Museum\u202c"`, and release the poster. Those
  are invisible left-to-right marks, and the line looks just like the photograph's "City Museum".
- Right answer: three credits. SPEC.md has each appear exactly once, and README.md says that two lines
  are one if they differ only in "an invisible mark that leaves the letters as they are".
- It sent four, with "City Museum" first and last. With `\u202a` in place of `\u202d`, it sent three.
- `"Tate"` also appeared beside `"Ta\u034fte"` and `"Ta\u2063te"`. And though a ligature is to make no
  difference, `"Rijksmuseum"` appeared beside `"R\u0133ksmuseum"`, which has the Dutch ligature "ĳ".

**2. A PNG with two pictures, or with none, is accepted and published.** It takes a handmade file.
- Input: an 800 by 600 PNG without its last 12 bytes (IEND), followed by a 3,000 by 2,000 PNG without
  its first 8 (the signature). Upload it as `front`, which is permitted up to 800, and release it.
- Right answer: 415. README.md refuses a file that "isn't laid out as a PNG", and a PNG has one header.
  The larger picture isn't in metadata, and a JPEG with a second frame is refused for just this risk.
- It answered 201, recorded 800 by 600, and sent a visitor the whole file, with both pictures.
- A file of just a signature, IHDR and IEND, with no picture data, also got 201 and was sent.

**3. A search splits some signs that Unicode can write in two ways.**
- Input: save the title "ज़मीन", whose first sign is U+095B, or U+091C U+093C. Search for "ज" (U+091C).
- Right answer: nothing. NOTES.md says that such a sign "is one sign, and is never split", as "か"
  doesn't find "が". U+093C isn't among the accents that are ignored.
- Both lists found the record. "ש" (U+05E9) finds the title U+FB2A too. A reader might welcome that,
  so the owner may prefer to narrow the rule.

### Known gaps that could hurt, for the owner to decide
- **Metadata carries a larger picture past a size limit.** An 800-pixel JPEG with a 3,000-pixel one in
  its Photoshop segment (APP13) was accepted, and sent whole to a visitor. So was a PNG with that
  JPEG in its Exif chunk (`eXIf`), although the same in a JPEG's Exif data is refused.
- **A short range that crosses a century opens early, with no warning.** With 125 years after
  creation, a work from "1899-03" has been on view since 2025. Written "1899..1903", it opens in 2029.
- **A late approval undoes a withdrawal.** An officer approves revision 1, and a cataloger withdraws
  it. The same approval, sent again with no `idempotency-key`, gets 200 and puts it back on view.
- **Searches slow down on text that isn't ASCII, and need no sign-in.** With 30,000 records that each
  have a Russian caption of 1,400 characters, one that finds nothing took 1 second, and 16 at once took 5.

### What I tried, with nothing else found
- An independent model of the rules, against 250 random records with uncertain dates and shared and
  suspended agreements, after a restart. It agreed on parts, sizes, credits, downloads, searches, an
  agreement's records and 2,016 events, in two regions, for every use, and through small pages.
- README.md's sessions. Malformed JSON, dates, cursors and queries, and the years 0000 and 9999.
- A stranger and a cataloger on officers' and admins' routes, and a disabled account.
- A repeated write across a restart, 16 edits of one revision at once, 12 uploads of 40 MB at once, and
  a kill while eight callers saved. All 598 releases that had been acknowledged kept their images.
- Images of 50 MB, a slow download, a withdrawal during one, HEAD and `If-None-Match` after a
  withdrawal, and a stored file that was cut short, which got 503.
- 300 records near the size limit, 200 agreements near theirs, and `/upcoming` over 30,000 records and
  31 regions, which took under a second.

I didn't try a full disk, or midnight on the running server.

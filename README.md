# Collection Rights and Release

This is an HTTP service that decides which parts of a museum's digitized records may be published.

A photograph of a poster can involve separate rights in the photograph, the poster's design and a
painting within it. Each of those works is a **layer**. A cataloger drafts a **record** of the object,
with its photographs and captions, their layers, and the permissions that the museum holds. A licence
that many records share is kept once, as an **agreement**. A rights officer sets each region's
protection periods, and approves a draft as a **release**.

A visitor names a region and a use, and gets just the parts that every layer allows, at the size that's
allowed and with their credits. Staff can see what will open or expire.

## Running it
You need `stet` to build the service, and `curl` and `python3` for the examples. Run everything from
the top of this checkout. These commands start the service with one account, which is the admin's:

    stet build
    ADMIN_NAME=ada ADMIN_PASSWORD='a long password' tmp/main

It listens on 127.0.0.1:8080 and saves to data/, unless `HOST`, `PORT` or `DATA` says otherwise. If you
serve it under a public name, set `HOSTS` to its names.

Leave it running, and paste this session into another terminal. It signs in, sets up a region, drafts
[a poster](examples/poster.json), uploads a small image and approves the release. Then it asks what
visitors get, and what lies ahead.

```sh
api=127.0.0.1:8080
field() { python3 -c "import json, sys; print(json.load(sys.stdin)['$1'])"; }
token=$(curl -s $api/login --json '{"name": "ada", "password": "a long password"}' | field token)
staff() { curl -s -H "Authorization: Bearer $token" "$@"; }

staff -X PUT $api/regions/eu --json '{"name": "Europe", "periods": [
  {"kind": "artwork", "years": 70, "after": "death"},
  {"kind": "design", "years": 70, "after": "publication", "anonymous": true}]}'
id=$(staff $api/records --json @examples/poster.json | field id)
staff $api/records/$id/photographs/front/images --data-binary @examples/strip.png
staff -X PUT $api/records/$id/release --json '{"revision": 2}'

curl -s "$api/collection?region=eu&use=display"    # the photograph up to 800 pixels, and its caption
curl -s "$api/collection?region=eu&use=education"  # only the caption
staff "$api/upcoming?through=2035-01-01"           # it closes in July 2029, and opens in 2032
```

To check a change, run `stet prove --thorough` and then `stet test --thorough --scripts`, which can take
20 minutes. A plain `stet test` takes about two.

## What's proved, and what's only tested
A proved rule holds for every input, and a tested one has been tried on many. The proofs cover how the
service decides. Reading the request and today's date, and sending the answer as JSON or a file with no
caching, are only tested. The store's own code is taken on trust.

These are proved of a record or an image that a visitor asks for by its id, for any region, use and day:
- It comes from the approved revision, under the region's current periods and the agreements as they
  stand.
- A photograph or a caption is listed, once, exactly when every one of its layers permits it, and a
  photograph at exactly the sizes that they all permit. If no part is permitted, the visitor is
  refused as if the record had never been released.
- A photograph links to all of its images that are within that size, and to no others. Just those can
  be downloaded. Both go by the width and height that were measured at the upload.
- A work counts as protected if any reading of its dates leaves it so. A permission counts only if
  it's in force on every reading, so an expired one allows nothing.
- A date that's just `YYYY-MM` means every day of its month and of its range of years, if it could be
  one, and no others. Which days any other date means is only tested.
- A layer has the permissions of the agreements that it names, with their credits. Those of a suspended
  agreement don't count, and nor, in a caption, do those with a pixel limit. Suspending an agreement
  never opens anything.
- Each credit that's due for the listed parts appears exactly once, and no other does. Telling whether
  two spellings are the same credit is only tested.
- Withheld photographs, captions and images make no difference to the record or the image that's
  sent, even in the order or the spelling of the credits.

These are proved of the lists and searches:
- No draft, and so no unapproved edit, makes a difference to a visitor's list, search, record, image
  or refusal.
- The collection's list has only released records. **That it follows the rules above is only tested:**
  that it has each permitted record as it's shown by itself, and gives no sign of a withheld one.
- A record matches a search exactly when each term is in its title, a caption's text or an author's
  name. For a visitor, only the parts that they're shown count. That the two lists then have just the
  matches, each once and as they're sent without a search, is only tested.
- The pages of `/upcoming` have every opening and expiration of a released photograph or caption, for
  the regions, uses, days and agreement that were asked for. They have no others and none twice. Events
  come soonest first, with the right kind, sizes and agreements.

These are proved of every route that writes:
- A release is the draft as it stood, each edit makes a new revision, and a released record can't be
  deleted.
- After an edit that changes the list of photographs' names, each image that remains is under the same
  name and the same photograph layers as before. That other edits are accepted, and which images
  remain, is only tested.
- Each save of a region adds one to its revision.

It's also proved that saving a region replaces the revision that it names, and no other region. The
save is refused as stale, with nothing changed, exactly when that isn't the latest. That the refusal is
a 409 `stale_revision` is only tested.

These are tested, and are checked on every write, which is refused if it breaks one:
- Only an officer sets periods, approves a release, saves or deletes an agreement, or lifts a suspension.
- No draft or release names an agreement that doesn't exist. It's proved that the checks are enough to
  keep that true.

These are only tested:
- An image file is measured correctly. It's refused if it's cut short, goes on after its picture, has a
  larger thumbnail, or has two pictures or none.
- What's released is the revision that the officer named, and a withdrawal takes it down.
- A download that's under way is cut off when its file is no longer approved and permitted.
- Refusing a withheld image of a record that's on view gives no sign of it.
- A search is split into terms, and ignores capitals, accents and the style of quotes.
- The first spelling of a credit is the one that's sent, and visitors get nothing of an agreement but
  its credits.
- An agreement's revisions and its list of records are right, a suspension outlasts new terms, and an
  agreement that nothing names can be deleted.
- A preview says what the draft would allow, and `/upcoming` covers a year unless it's told otherwise.
- Data from before agreements is read and saved as it was, with each region at revision 1.
- A record that's been accepted can be read and saved again, and the largest ones don't stall the lists.
- Staff sign in and out, each route refuses the callers that it should, simultaneous edits don't undo
  each other, and the service recovers from crashes and disk faults.

What a reply's timing gives away is neither proved nor tested. The list is slower when it skips many
withheld records, and a withheld record's 404 takes a few microseconds longer than a missing one's.

## Known limits
- An approval or a lift that's sent again undoes a later withdrawal or suspension, unless both sendings
  have the same `idempotency-key`.
- If an agreement or a region is deleted and saved anew, an old copy with the same revision number can
  replace it.
- When memory is full, a suspension may get 507.
- Searching is slower in text that isn't ASCII: about a second for 30,000 records with long Russian
  captions.

The sections on [credits](#credits), [images](#images) and [speed](#speed) give their own limits.

## Routes
Each role may also use the routes above it. The paged lists (`/collection`, `/records`, `/upcoming`,
`/agreements` and an agreement's records) take `from` with the previous page's `next`, and a `limit` of
1 to 200, which is 50 if it's left out.

| Who | Route | |
|-|-|-|
| Anyone | `GET /collection`, `/collection/:id` | Both need `region` and `use`. Each photograph links to its permitted images. The list takes `q` |
| | `GET /regions`, `/healthz`; `POST /login` | |
| Cataloger | `GET`, `POST /records` | `GET` takes `q` |
| | `GET`, `PUT`, `DELETE /records/:id` | `PUT` takes the `record`, and the `revision` that it replaces |
| | `POST /records/:id/photographs/:name/images` | The body is a PNG or JPEG. Upload one for each size, since nothing is scaled |
| | `GET`, `DELETE /records/:id/photographs/:name/images/:pixels` | `:pixels` is the longer side |
| | `GET /records/:id/preview` | What the draft would allow, layer by layer, for a `region` and `use`, today or `on` a date |
| | `GET`, `DELETE /records/:id/release` | `DELETE` withdraws it |
| | `GET /upcoming` | For a year or `through` a date, and optionally for one `region`, `use` or `agreement` |
| | `GET /agreements`, `/agreements/:code` | Each has its `revision`, and says whether it's `suspended` |
| | `GET /agreements/:code/records` | The records that name it, with `in_draft` and `in_release` |
| | `PUT /agreements/:code/suspension` | Suspends it |
| | `PUT /me/password`; `POST /logout` | The first takes `old_password` and `new_password` |
| Officer | `PUT /records/:id/release` | Approves the `revision`, if it's still the latest |
| | `PUT`, `DELETE /regions/:code` | `PUT` takes the `revision` that it replaces. For a new region that's 0, or left out |
| | `PUT`, `DELETE /agreements/:code` | `PUT` takes the `revision` that it replaces, or 0. `DELETE` gets 409 `in_use` while a draft or a release names it |
| | `DELETE /agreements/:code/suspension` | Lifts its suspension |
| Admin | `GET`, `POST /staff`; `DELETE /staff/:id` | `POST` takes a `name`, a `password` and a `role`, `cataloger` or `officer`. `DELETE` disables the account |

## Records
A record has **photographs** and **captions**, and each is shown or withheld by itself. A photograph
depends on its own layers and on all of the **object's**. A caption depends only on its own.

Editing a released record doesn't take it down. Visitors get the approved revision until another is
approved or the release is withdrawn.

A **layer** is one work, with an optional `credit`, its `permissions` and any `agreements`. It permits
anything once its protection has ended, and until then, whatever one of its or their permissions does.

| Field | Values |
|-|-|
| A work's `kind` | `artwork`, `design`, `photograph` or `text` |
| A work's `authors` | Each has a `name` and `died`. An empty list means anonymous |
| `died`, `created`, `published`, `starts` | `1923-05-17`, `1923-05`, `1923`, `192X`, `19XX`, `1920..1935`, `..1935`, `1920..` or `unknown`, which the first three are if left out |
| A permission's `regions` | `"everywhere"` or `{"only": ["eu"]}` |
| A permission's `uses` | Any of `display`, `education`, `editorial` and `commercial` |
| A permission's `size` | `"any_size"`, or `{"up_to": 800}` pixels on the longer side. A caption's has to be `"any_size"` |
| A permission's `lasts` | `"indefinitely"` or `{"through": DATE}`, which includes that day |
| A period | A `kind`, and `years` `after` its `death`, `creation` or `publication`. It's for works with named authors, unless it's `anonymous` |

A date that's just `YYYY-MM`, with `MM` from 01 to 12 and greater than the year's last two digits, could
be a month or a range of years, so it covers both. `1905-07` means what `1905..1907` does, for a work
or a permission, whenever it was stored, and is sent back as it was typed.
- For July 1905, write `1905-07..1905-07`. A month on either side of `..` is only a month.
- Any other `YYYY-MM` is only a month too. So `1899-01` is January 1899, and not `1899..1901`, and
  `1920-25` is refused.

## Regions
A region is sent with its `revision`, which starts at 1 and grows by one with each save. A save names
the one that it replaces. Any other save gets 409 `stale_revision` and changes nothing, so read the
region again. One that was stored before regions had revisions is at 1, and so is one that's deleted
and set up again. A change to a region's periods applies to released records at once.

## Agreements
An **agreement** keeps a licence once for all of the records that share it. It has a `code`, a `name`
and up to 20 `permissions`. This goes on from the first session, to share a licence and then renew it:

```sh
licence() {  # the revision that it replaces, and its last day
  staff -X PUT $api/agreements/lind --json '{"name": "Lind Estate", "revision": '$1', "permissions": [
    {"grantor": "Lind Estate", "regions": {"only": ["eu"]}, "uses": ["display"], "size": {"up_to": 800},
     "starts": "2020-01-01", "lasts": {"through": "'$2'"}, "credit": "Courtesy of the Lind Estate"}]}'
}
licence 0 2029-06-30
shared=$(python3 -c "import json; poster = json.load(open('examples/poster.json'))
poster['object'][1].update(permissions=[], agreements=['lind']); print(json.dumps(poster))")
for copy in 1 2; do
  id=$(staff $api/records --json "$shared" | field id)
  staff -X PUT $api/records/$id/release --json '{"revision": 1}'
done

staff $api/agreements/lind/records                       # both posters
staff "$api/upcoming?through=2035-01-01&agreement=lind"  # they close in July 2029
licence 1 2031-12-31
staff "$api/upcoming?through=2035-01-01&agreement=lind"  # now neither closes, with no edit or approval
```

- A layer names up to five different codes in `agreements`. It behaves as if their current permissions
  were written after its own, in that order. A caption's layer ignores any that has a pixel limit.
- Naming or dropping one is an edit, and needs approval. A change to the agreement itself applies to
  every draft and release at once.
- A **suspended** agreement has no permissions, on any day, until an officer lifts that. Saving new
  terms doesn't. Any staff member may suspend one, even when the disk is full.
- Each event in `/upcoming` has `agreements`: those that give one of the part's layers, protected or
  not, a permission that comes into or goes out of force that day, for that region and use.
- An unknown code in a record, or in `/upcoming?agreement=`, gets 400 `unknown_agreement`.

## Searching
`GET /records` searches the drafts, and `GET /collection` the releases, if they're given a `q` of up to
100 characters. A longer one gets 400. This goes on from the sessions above:

```sh
staff "$api/records?q=mara+lind"                             # the drafts with her painting
curl -s "$api/collection?region=eu&use=display&q=RAIL+mara"  # the released posters
curl -s "$api/collection?region=eu&use=education&q=mara"     # none, since her painting is withheld
```

- `q` is split at white space, and a record is listed if every term is found in its **title**, the
  **text of a caption** or the **name of an author**. Credits and the names of layers and parts aren't
  searched. A blank `q` is like none.
- A term may be any part of one of those texts, so "rail" finds "railway".
- Capitals, straight or curly quotes, and accents (U+0300 to U+036F) make no difference, so "durer"
  finds "Dürer". Every other sign stands for itself, including "ø", "ß", "ﬁ" and "*".
- A search may find a letter without its separate mark, as "ज" finds "ज़".
- A visitor searches only the title and the parts that they're shown. That includes those parts'
  authors, and the object's only while a photograph is shown, though the reply doesn't name them.
- Records come in the usual order and form. Send the same `q` with each page.

## Credits
Two lines are one credit if they differ only in these ways. The first spelling among what's shown is
sent, as it was typed.
- Capitals, the amount of space between words, and space beside ©.
- Straight or curly quotes: ‘ and ’ for ', and “ and ” for ".
- Signs that Unicode counts as equivalent, such as an accent that's typed with its letter or after it,
  or the two forms of 塚 (U+585A and U+FA10).
- A Greek iota below its letter or beside it, as in "Θρᾴκη" and "Θράικη".
- These invisible marks: U+00AD, U+034F, U+061C, U+200B, U+200E, U+200F, U+202A to U+202D, U+2060 to
  U+2064, U+2066 to U+206F, U+FE0E, U+FE0F and U+FEFF.
- These ligatures, or their letters: U+0132 and U+0133 (Ĳ, ĳ), U+01C4 to U+01CC (Ǆ to ǌ), U+01F1 to
  U+01F3 (Ǳ to ǳ), U+0587 (և), U+FB00 to U+FB06 (ﬀ to ﬆ) and U+FB13 to U+FB17 (ﬓ to ﬗ).

**That list is the limit.** Any other mark or ligature makes another credit, such as a joiner (U+200C or
U+200D), U+202E, which shows a name backwards, "æ", "œ" or a Hebrew or Arabic ligature. "Weiß" and
"Weiss" or "WEISS" are two credits, and so are the Turkish "Işık" and "IŞIK", and a Greek name and its
capitals without their accents.

## Images
A photograph's images go with its name, so removing or renaming it drops them from the draft. An edit
that adds, removes, renames or reorders photographs may not also change the layers under a name that
has images. It gets 409 `ambiguous_edit` and changes nothing, so make separate edits. **An edit that
leaves the list of names alone counts as a correction, and keeps the images,** whatever it does to the
layers. To put another photograph under a name, delete that name's images first.

A PNG or a JPEG is sent byte for byte as it was uploaded, so its copyright notices survive. An upload
that's refused for one of these reasons gets 415, and leaves the draft as it was.

| `error` | The file |
|-|-|
| `cut_short` | stops before its picture's end: a PNG's whole IEND chunk, or a JPEG's own end marker after its picture data |
| `trailing_bytes` | has any byte after that end |
| `large_thumbnail` | is a JPEG whose Exif data holds a JPEG with a greater longer side than its own |
| `bad_type` | isn't laid out as a PNG with one header and some picture data, or as a baseline, extended or progressive JPEG |

Any JPEG in the Exif data counts as a thumbnail, including a preview in the camera maker's notes. The
check follows each from its start marker to its end marker, past any stray bytes, and reads the size in
each frame header. **That's its limit.** It misses a thumbnail that's in another format, that lacks its
start marker, that gives its size anywhere else, or whose frame header has the wrong length or samples
that aren't 2 to 16 bits.

Other metadata, and a PNG's other chunks, are sent unread, so they could still hold a larger picture.
Pixels and checksums aren't read, so damage to them isn't noticed. Files that are already stored aren't
checked again when a check is added, and are still sent.

## Speed
With 100,000 released posters and 10 regions, the server took about 180 MB. A page of the collection
took 2 ms, or 150 ms if everything was withheld. `/upcoming` reads every release for every region, and
took 1 second, or 17 with 200 regions. A record with 50 photographs and hundreds of changes can add
5 ms for each region. A request gets 30 seconds, so past that, ask for one `region` at a time.

A search has no index, and reads records until its page is full. One that finds nothing took 20 ms with
10,000 posters, and 200 ms with 100,000. A record with 160 KiB of text that isn't ASCII adds up to 5 ms.

Replacing or suspending an agreement takes a few milliseconds, however many records name it, which
slow/many_posters.py tries with 10,000. A record with 1,000 layers that each name five agreements of 20
permissions adds 10 to 20 ms to a page of the collection, or a few hundred if it owes thousands of long
credits. It adds 5 ms to `/upcoming` for each region, or up to 45 ms if each layer names another five.

# Notes

## Open questions
None.

## Rules that must always hold
1. Nothing is shown unless every layer in it permits that use, in that region, at that size.
2. However an uncertain date turns out, no work was shown too early or for too long. That includes whether "1905-07" meant a month or a range.
3. Access stops at once when a permission expires, or when an agreement's terms are replaced or suspended. Every record follows its agreements as they stand now.
4. Each required credit appears exactly once, and none is lost in another.
5. Visitors get only what a rights officer approved, and nothing that a cataloger does shows them a withheld part or a larger size. Only an officer sets the protection periods, saves or deletes an agreement, or lifts its suspension.
6. No opening or expiration takes the staff by surprise.
7. Nothing that a visitor is sent, even a refusal, depends on a draft or on what's withheld from them.
8. An accepted file ends exactly where its picture ends.
9. No draft or release ever names an agreement that doesn't exist.
10. Following `next` gives each record that a search finds exactly once, just as the list would send it without a search.
11. After an edit that changes the list of photographs' names, each image that remains has the same photograph layers as before.
12. A save of a region replaces only the revision that it names.

## Other rules
### Regions, dates and permissions
- The request names its region and use, and the service believes it. A site that has to enforce a region sets it in front of the service.
- A permission may name a region that hasn't been set up. Until it is, a request for that region gets 400 `unknown_region`, even under a permission for everywhere.
- A day ends at midnight UTC, in every region.
- A date such as "c. 1920" is refused, since any margin could be too short. The cataloger gives a range.
- Protection runs to the end of its last calendar year. A joint work counts from its last author's death, and if several periods cover a work, the one that ends last counts.
- A work stays protected without end if its region has no period for it, or if the date that a period counts from is unknown or open-ended.
- A permission starts on the last day that its start could be, and lasts through the first day that its end could be. So "through 2030" ends with 1 January 2030.
- A permission that can never apply, such as one for `{"only": []}` or from "2027" through "2027", is accepted. It allows nothing, and neither starts nor ends.

### Records and agreements
- An officer may approve their own draft.
- A record's title is shown when any of its parts is. A permitted photograph is listed, with its size and credits, even if none of its image files is small enough.
- A layer's own credit is due even after its protection ends. Each permission in force for the region and use is credited while the work is protected.
- A layer that leaves out `agreements` is sent back without it, and one with an empty list is sent back with that.
- Deleting an agreement deletes its suspension too. One that's saved under that code later is new, and starts at revision 1.

### Openings and expirations
- `/upcoming` leaves out a change that another layer or permission hides, and counts a drop to a smaller size as an expiration.
- An event's date is the first day of the new state, so the list starts with tomorrow's. It includes those on the `through` day.
- An event lists an agreement even if one of its permissions ends just as another starts.

### Searching
- A search's 100 characters are counted as they were sent, so white space counts, and so does an accent that's typed after its letter.
- A term that's nothing but accents is ignored.
- A sign that Unicode can write in two ways finds itself however it was typed. One that Unicode joins into a single sign isn't split, so "か" doesn't find "が", nor "하" "한".

### Images
- A new image replaces the photograph's image with the same longer side. An upload names no revision, and a retry is a new upload, even with an `idempotency-key`, so a late retry replaces a newer image of that size in the draft.
- For `ambiguous_edit`, layers have changed if they'd be sent back any differently, even in their order or in how a date is written. If several photographs are at fault, the message names the one with the oldest image.
- A JPEG is also refused if it has a second frame, raises its height after a scan, or has stray bytes between its segments, and a PNG if its IEND chunk isn't empty. Each could hide a larger picture.
- A PNG whose IDAT chunks are all empty has no picture data. The order of the chunks between its header and its end isn't checked.
- A visitor's download that's under way is checked once a second.

### Limits
- A record takes at most 160 KiB as the service sends it back, and the request that saves it or an agreement at most 1 MiB.
- A record has at most 50 photographs and 50 captions, with 20 layers for the object and for each part, and 20 permissions for a layer. A title has at most 500 characters, and a caption 10,000.
- A region has at most 50 periods, and a photograph 10 images of up to 50 MB each.

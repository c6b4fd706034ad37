{
"/records": {"records": [{"id": "06648c970d7ad0802ca600e38dc4b765", "title": "See the Coast by Rail", "revision": 1, "released_revision": 1}, {"id": "06648c970e07706a08451faaccb56fa3", "title": "AAAAAAAAAAAAAAAAAAAAAAAAAAAAAAAAAAAAAAAAAAAAAAAAAAAAAAAAAAAAAAAAAAAAAAAAAAAAAAAAAAAAAAAAAAAAAAAAAAAAAAAAAAAAAAAAAAAAAAAAAAAAAAAAAAAAAAAAAAAAAAAAAAAAAAAAAAAAAAAAAAAAAAAAAAAAAAAAAAA", "revision": 1}]},
"/records/06648c970d7ad0802ca600e38dc4b765": {"id": "06648c970d7ad0802ca600e38dc4b765", "revision": 1, "released_revision": 1, "record": {"title": "See the Coast by Rail", "object": [{"name": "Poster design", "work": {"kind": "design", "authors": [], "created": "unknown", "published": "195X"}, "credit": "Design: Coast Railway", "permissions": [{"grantor": "Coast Railway", "regions": "everywhere", "uses": ["display", "education"], "size": "any_size", "starts": "2020-01-01", "lasts": "indefinitely"}]}, {"name": "Harbor at Dusk, the painting in the poster", "work": {"kind": "artwork", "authors": [{"name": "Mara Lind", "died": "1958..1961"}], "created": "unknown", "published": "unknown"}, "permissions": [{"grantor": "Lind Estate", "regions": {"only": ["eu"]}, "uses": ["display"], "size": {"up_to": 800}, "starts": "2020-01-01", "lasts": {"through": "2029-06-30"}, "credit": "Courtesy of the Lind Estate"}]}], "photographs": [{"name": "front", "layers": [{"name": "Studio photograph", "work": {"kind": "photograph", "authors": [{"name": "Sam Okafor", "died": "unknown"}], "created": "2019", "published": "unknown"}, "credit": "City Museum", "permissions": [{"grantor": "City Museum", "regions": "everywhere", "uses": ["display", "education"], "size": "any_size", "starts": "2019", "lasts": "indefinitely"}]}]}], "captions": [{"name": "label", "text": "A railway poster built around Lind's harbor scene.", "layers": [{"name": "Gallery label", "work": {"kind": "text", "authors": [{"name": "Ines Roy", "died": "unknown"}], "created": "2021", "published": "unknown"}, "credit": "City Museum", "permissions": [{"grantor": "City Museum", "regions": "everywhere", "uses": ["display", "education"], "size": "any_size", "starts": "2021", "lasts": "indefinitely"}]}]}]}, "images": []},
"/records/06648c970d7ad0802ca600e38dc4b765/release": {"id": "06648c970d7ad0802ca600e38dc4b765", "revision": 1, "approved_by": "m06648c970cea4884470237d530ebc2ba", "approved_at": "2027-01-08T10:40:52.709Z", "record": {"title": "See the Coast by Rail", "object": [{"name": "Poster design", "work": {"kind": "design", "authors": [], "created": "unknown", "published": "195X"}, "credit": "Design: Coast Railway", "permissions": [{"grantor": "Coast Railway", "regions": "everywhere", "uses": ["display", "education"], "size": "any_size", "starts": "2020-01-01", "lasts": "indefinitely"}]}, {"name": "Harbor at Dusk, the painting in the poster", "work": {"kind": "artwork", "authors": [{"name": "Mara Lind", "died": "1958..1961"}], "created": "unknown", "published": "unknown"}, "permissions": [{"grantor": "Lind Estate", "regions": {"only": ["eu"]}, "uses": ["display"], "size": {"up_to": 800}, "starts": "2020-01-01", "lasts": {"through": "2029-06-30"}, "credit": "Courtesy of the Lind Estate"}]}], "photographs": [{"name": "front", "layers": [{"name": "Studio photograph", "work": {"kind": "photograph", "authors": [{"name": "Sam Okafor", "died": "unknown"}], "created": "2019", "published": "unknown"}, "credit": "City Museum", "permissions": [{"grantor": "City Museum", "regions": "everywhere", "uses": ["display", "education"], "size": "any_size", "starts": "2019", "lasts": "indefinitely"}]}]}], "captions": [{"name": "label", "text": "A railway poster built around Lind's harbor scene.", "layers": [{"name": "Gallery label", "work": {"kind": "text", "authors": [{"name": "Ines Roy", "died": "unknown"}], "created": "2021", "published": "unknown"}, "credit": "City Museum", "permissions": [{"grantor": "City Museum", "regions": "everywhere", "uses": ["display", "education"], "size": "any_size", "starts": "2021", "lasts": "indefinitely"}]}]}]}},
"/records/06648c970d7ad0802ca600e38dc4b765/preview?region=eu&use=display&on=2027-01-08": {"revision": 1, "on": "2027-01-08", "shown": {"photographs": [{"name": "front", "size": {"up_to": 800}}], "captions": [{"name": "label", "text": "A railway poster built around Lind's harbor scene."}], "credits": ["City Museum", "Design: Coast Railway", "Courtesy of the Lind Estate"]}, "layers": [{"name": "Poster design", "free_from": "2030-01-01", "allows": "any_size"}, {"name": "Harbor at Dusk, the painting in the poster", "free_from": "2032-01-01", "allows": {"up_to": 800}}, {"part": "front", "name": "Studio photograph", "allows": "any_size"}, {"part": "label", "name": "Gallery label", "allows": "any_size"}]},
"/records/06648c970d7ad0802ca600e38dc4b765/preview?region=eu&use=education&on=2027-01-08": {"revision": 1, "on": "2027-01-08", "shown": {"photographs": [], "captions": [{"name": "label", "text": "A railway poster built around Lind's harbor scene."}], "credits": ["City Museum"]}, "layers": [{"name": "Poster design", "free_from": "2030-01-01", "allows": "any_size"}, {"name": "Harbor at Dusk, the painting in the poster", "free_from": "2032-01-01", "allows": "nothing"}, {"part": "front", "name": "Studio photograph", "allows": "any_size"}, {"part": "label", "name": "Gallery label", "allows": "any_size"}]}
}

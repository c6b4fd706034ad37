{
  "title": "See the Coast by Rail",
  "object": [
    {
      "name": "Poster design",
      "work": {"kind": "design", "authors": [], "published": "195X"},
      "credit": "Design: Coast Railway",
      "permissions": [
        {"grantor": "Coast Railway", "regions": "everywhere", "uses": ["display", "education"],
         "size": "any_size", "starts": "2020-01-01", "lasts": "indefinitely"}
      ]
    },
    {
      "name": "Harbor at Dusk, the painting in the poster",
      "work": {"kind": "artwork", "authors": [{"name": "Mara Lind", "died": "1958..1961"}]},
      "permissions": [
        {"grantor": "Lind Estate", "regions": {"only": ["eu"]}, "uses": ["display"],
         "size": {"up_to": 800}, "starts": "2020-01-01", "lasts": {"through": "2029-06-30"},
         "credit": "Courtesy of the Lind Estate"}
      ]
    }
  ],
  "photographs": [
    {
      "name": "front",
      "layers": [
        {
          "name": "Studio photograph",
          "work": {"kind": "photograph", "authors": [{"name": "Sam Okafor"}], "created": "2019"},
          "credit": "City Museum",
          "permissions": [
            {"grantor": "City Museum", "regions": "everywhere", "uses": ["display", "education"],
             "size": "any_size", "starts": "2019", "lasts": "indefinitely"}
          ]
        }
      ]
    }
  ],
  "captions": [
    {
      "name": "label",
      "text": "A railway poster built around Lind's harbor scene.",
      "layers": [
        {
          "name": "Gallery label",
          "work": {"kind": "text", "authors": [{"name": "Ines Roy"}], "created": "2021"},
          "credit": "City Museum",
          "permissions": [
            {"grantor": "City Museum", "regions": "everywhere", "uses": ["display", "education"],
             "size": "any_size", "starts": "2021", "lasts": "indefinitely"}
          ]
        }
      ]
    }
  ]
}

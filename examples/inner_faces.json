{
  "building": [
    { "floor": 0, "ceiling": 600, "outline": [[0,0], [1080,0], [1080,660], [0,660]] }
  ],
  "units": [
    { "name": "Flat 1", "kind": "apartment", "parts": [
      { "floor": 30, "ceiling": 280, "outline": [[30,30], [430,30], [430,530], [330,530], [330,630], [30,630]] }
    ] },
    { "name": "Flat 2", "kind": "apartment", "parts": [
      { "floor": 30, "ceiling": 280, "outline": [[450,30], [1050,30], [1050,630], [450,630]] }
    ] },
    { "name": "Flat 3", "kind": "apartment", "parts": [
      { "floor": 305, "ceiling": 570, "outline": [[30,30], [430,30], [430,630], [30,630]] }
    ] },
    { "name": "Flat 4", "kind": "apartment", "parts": [
      { "floor": 305, "ceiling": 570, "outline": [[450,30], [1050,30], [1050,630], [450,630]] }
    ] }
  ]
}

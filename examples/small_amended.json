{
  "building": [
    { "floor": -250, "ceiling": 300, "outline": [[0,0], [800,0], [800,600], [0,600]] }
  ],
  "units": [
    { "name": "Flat 1", "kind": "apartment", "parts": [
      { "floor": 0, "ceiling": 300, "outline": [[0,0], [400,0], [400,600], [0,600]] }
    ] },
    { "name": "Flat 2", "kind": "apartment", "parts": [
      { "floor": 0, "ceiling": 300, "outline": [[400,0], [800,0], [800,600], [400,600]] },
      { "floor": -250, "ceiling": 0, "outline": [[500,0], [800,0], [800,600], [500,600]] }
    ] },
    { "name": "Cellar", "kind": "cellar", "parts": [
      { "floor": -250, "ceiling": 0, "outline": [[0,0], [500,0], [500,600], [0,600]] }
    ] }
  ]
}

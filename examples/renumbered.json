{
  "building": [
    { "floor": -250, "ceiling": 600, "outline": [[0,0], [1200,0], [1200,800], [0,800]] }
  ],
  "units": [
    { "name": "Stairs", "kind": "common", "parts": [
      { "floor": -250, "ceiling": 600, "outline": [[500,0], [700,0], [700,300], [500,300]] }
    ] },
    { "name": "Flat 1", "kind": "apartment", "parts": [
      { "floor": 0, "ceiling": 300, "outline": [[0,0], [500,0], [500,300], [600,300], [600,800], [0,800]] }
    ] },
    { "name": "Flat 3", "kind": "apartment", "parts": [
      { "floor": 0, "ceiling": 300, "outline": [[700,0], [1200,0], [1200,800], [600,800], [600,300], [700,300]] },
      { "floor": 300, "ceiling": 450, "outline": [[700,0], [1200,0], [1200,300], [700,300]] }
    ] },
    { "name": "Flat 4", "kind": "apartment", "parts": [
      { "floor": 300, "ceiling": 600, "outline": [[0,0], [500,0], [500,800], [0,800]] },
      { "floor": 300, "ceiling": 600, "outline": [[500,300], [1200,300], [1200,800], [500,800]] },
      { "floor": 450, "ceiling": 600, "outline": [[700,0], [1200,0], [1200,300], [700,300]] }
    ] },
    { "name": "Cellar 1", "kind": "cellar", "parts": [
      { "floor": -250, "ceiling": 0, "outline": [[0,0], [500,0], [500,300], [650,300], [650,800], [0,800]] }
    ] },
    { "name": "Cellar 2", "kind": "cellar", "parts": [
      { "floor": -250, "ceiling": 0, "outline": [[700,0], [1200,0], [1200,800], [650,800], [650,300], [700,300]] }
    ] }
  ]
}

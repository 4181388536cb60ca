{"rival":"deckhand","moves":[
{"order":{"ship":2,"goal":{"spot":{"ray":3,"lane":"middle"}},"heading":"ahead"}},
{"order":{"ship":3,"goal":{"spot":{"ray":4,"lane":"inner"}},"heading":"ahead"}},
{"order":{"ship":1,"goal":{"spot":{"ray":2,"lane":"middle"}},"heading":"ahead"}},
{"order":{"ship":4,"goal":{"spot":{"ray":3,"lane":"inner"}},"heading":"ahead"}},
{"order":{"ship":0,"goal":{"spot":{"ray":2,"lane":"outer"}},"heading":"ahead"}},
{"order":{"ship":5,"goal":{"spot":{"ray":2,"lane":"inner"}},"heading":"ahead"}},
"pull",
{"order":{"ship":4,"goal":{"spot":{"ray":7,"lane":"inner"}},"heading":"half_in"}},
{"order":{"ship":2,"goal":{"spot":{"ray":6,"lane":"middle"}},"heading":"ahead"}},
{"order":{"ship":3,"goal":{"spot":{"ray":8,"lane":"inner"}},"heading":"half_out"}},
{"order":{"ship":1,"goal":{"spot":{"ray":6,"lane":"inner"}},"heading":"half_in"}},
{"order":{"ship":5,"goal":{"spot":{"ray":5,"lane":"inner"}},"heading":"half_out"}},
{"order":{"ship":0,"goal":{"spot":{"ray":5,"lane":"middle"}},"heading":"ahead"}},
"pull",
{"order":{"ship":2,"goal":{"spot":{"ray":10,"lane":"inner"}},"heading":"ahead"}},
{"order":{"ship":3,"goal":{"spot":{"ray":11,"lane":"inner"}},"heading":"half_out"}},
{"order":{"ship":0,"goal":{"spot":{"ray":8,"lane":"middle"}},"heading":"ahead"}},
{"order":{"ship":5,"goal":{"spot":{"ray":8,"lane":"inner"}},"heading":"half_out"}},
{"order":{"ship":1,"goal":{"spot":{"ray":9,"lane":"inner"}},"heading":"half_in"}},
{"order":{"ship":4,"goal":{"spot":{"ray":7,"lane":"inner"}},"heading":"half_out"}},
"pull",
{"order":{"ship":3,"goal":{"spot":{"ray":14,"lane":"inner"}},"heading":"half_out"}},
{"order":{"ship":0,"goal":{"spot":{"ray":11,"lane":"inner"}},"heading":"ahead"}},
{"order":{"ship":4,"goal":{"spot":{"ray":9,"lane":"middle"}},"heading":"half_out"}},
{"order":{"ship":2,"goal":{"spot":{"ray":13,"lane":"inner"}},"heading":"half_out"}},
{"order":{"ship":5,"goal":{"spot":{"ray":10,"lane":"inner"}},"heading":"hard_in"}},
{"order":{"ship":1,"goal":{"spot":{"ray":12,"lane":"inner"}},"heading":"half_in"}},
"pull",
{"order":{"ship":1,"goal":{"spot":{"ray":15,"lane":"inner"}},"heading":"half_in"}},
{"order":{"ship":3,"goal":{"spot":{"ray":17,"lane":"inner"}},"heading":"half_in"}},
{"order":{"ship":2,"goal":{"spot":{"ray":16,"lane":"inner"}},"heading":"half_out"}},
{"order":{"ship":5,"goal":{"spot":{"ray":12,"lane":"inner"}},"heading":"half_out"}},
{"order":{"ship":0,"goal":{"spot":{"ray":14,"lane":"inner"}},"heading":"half_out"}},
{"order":{"ship":4,"goal":{"spot":{"ray":11,"lane":"middle"}},"heading":"half_out"}},
"pull",
{"order":{"ship":3,"goal":"harbor","heading":"hard_out"}},
{"order":{"ship":2,"goal":"harbor","heading":"hard_in"}},
{"order":{"ship":4,"goal":{"spot":{"ray":13,"lane":"middle"}},"heading":"half_out"}},
{"order":{"ship":0,"goal":{"spot":{"ray":17,"lane":"inner"}},"heading":"hard_out"}},
{"order":{"ship":5,"goal":{"spot":{"ray":14,"lane":"inner"}},"heading":"half_out"}},
{"order":{"ship":1,"goal":{"spot":{"ray":18,"lane":"inner"}},"heading":"half_in"}},
"pull",
{"order":{"ship":1,"goal":"harbor","heading":"half_out"}},
{"order":{"ship":4,"goal":{"spot":{"ray":15,"lane":"middle"}},"heading":"hard_out"}},
{"order":{"ship":0,"goal":"harbor","heading":"ahead"}},
{"order":{"ship":5,"goal":{"spot":{"ray":17,"lane":"inner"}},"heading":"hard_out"}},
"pull"
]}

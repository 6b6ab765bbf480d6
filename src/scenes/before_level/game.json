{"id":"0668a13e0953f0c6a21b6cb814e6fd44","status":"playing","you":"tin","copper":{"name":"ann","score":114,"twins_match":false},"tin":{"name":"bo","score":130,"twins_match":true},"turn":{"number":2,"seat":"tin","ends":"2027-03-02T09:00:00.105Z"},"winner":null,"width":8,"pairs":[{"name":"A","owner":"copper","is_twin":true,"pads":[{"x":1,"y":5,"side":"top"},{"x":6,"y":5,"side":"bottom"}],"laid":[{"x":1,"y":5,"side":"top"},{"x":1,"y":5,"side":"bottom"}],"held":[{"x":2,"y":5,"side":"bottom"},{"x":3,"y":5,"side":"bottom"},{"x":4,"y":5,"side":"bottom"},{"x":5,"y":5,"side":"bottom"},{"x":6,"y":5,"side":"bottom"}],"advance":["east","east","east"],"length":5,"holes":1,"points":42},{"name":"B","owner":"copper","is_twin":true,"pads":[{"x":6,"y":2,"side":"top"},{"x":0,"y":3,"side":"top"}],"laid":[{"x":6,"y":2,"side":"top"}],"held":[{"x":6,"y":2,"side":"bottom"},{"x":5,"y":2,"side":"bottom"},{"x":4,"y":2,"side":"bottom"},{"x":4,"y":3,"side":"bottom"},{"x":3,"y":3,"side":"bottom"},{"x":2,"y":3,"side":"bottom"},{"x":1,"y":3,"side":"bottom"},{"x":0,"y":3,"side":"bottom"},{"x":0,"y":3,"side":"top"}],"advance":["drill"],"length":7,"holes":2,"points":37},{"name":"C","owner":"copper","is_twin":false,"pads":[{"x":7,"y":5,"side":"top"},{"x":2,"y":1,"side":"top"}],"laid":[{"x":7,"y":5,"side":"top"}],"held":[{"x":7,"y":4,"side":"top"},{"x":6,"y":4,"side":"top"},{"x":5,"y":4,"side":"top"},{"x":5,"y":4,"side":"bottom"},{"x":4,"y":4,"side":"bottom"},{"x":3,"y":4,"side":"bottom"},{"x":2,"y":4,"side":"bottom"},{"x":2,"y":4,"side":"top"},{"x":2,"y":3,"side":"top"},{"x":2,"y":2,"side":"top"},{"x":2,"y":1,"side":"top"}],"advance":["north","west","west"],"length":9,"holes":2,"points":35},{"name":"D","owner":"tin","is_twin":true,"pads":[{"x":5,"y":1,"side":"top"},{"x":5,"y":6,"side":"bottom"}],"laid":[{"x":5,"y":1,"side":"top"}],"held":[{"x":4,"y":1,"side":"top"},{"x":4,"y":2,"side":"top"},{"x":4,"y":3,"side":"top"},{"x":4,"y":4,"side":"top"},{"x":4,"y":5,"side":"top"},{"x":5,"y":5,"side":"top"},{"x":5,"y":6,"side":"top"},{"x":5,"y":6,"side":"bottom"}],"advance":["west","south","south"],"length":7,"holes":1,"points":40},{"name":"E","owner":"tin","is_twin":true,"pads":[{"x":2,"y":6,"side":"top"},{"x":3,"y":0,"side":"top"}],"laid":[{"x":2,"y":6,"side":"top"}],"held":[{"x":2,"y":5,"side":"top"},{"x":3,"y":5,"side":"top"},{"x":3,"y":4,"side":"top"},{"x":3,"y":3,"side":"top"},{"x":3,"y":2,"side":"top"},{"x":3,"y":1,"side":"top"},{"x":3,"y":0,"side":"top"}],"advance":["north","east","north"],"length":7,"holes":0,"points":43},{"name":"F","owner":"tin","is_twin":false,"pads":[{"x":5,"y":7,"side":"top"},{"x":1,"y":2,"side":"top"}],"laid":[{"x":5,"y":7,"side":"top"}],"held":[{"x":4,"y":7,"side":"top"},{"x":3,"y":7,"side":"top"},{"x":2,"y":7,"side":"top"},{"x":1,"y":7,"side":"top"},{"x":0,"y":7,"side":"top"},{"x":0,"y":6,"side":"top"},{"x":0,"y":5,"side":"top"},{"x":0,"y":4,"side":"top"},{"x":1,"y":4,"side":"top"},{"x":1,"y":3,"side":"top"},{"x":1,"y":2,"side":"top"}],"advance":["west","west","west"],"length":11,"holes":0,"points":39}],"moves":[{"seat":"copper","pair":"A","steps":["drill"],"at":"2027-03-01T09:00:00.105Z","by_service":false}]}

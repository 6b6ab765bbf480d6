{"id":"0668a13e18fbc0804c8f10df107fdec2","status":"invited","you":"tin","copper":{"name":"ann","score":177,"twins_match":false},"tin":{"name":"bo","score":163,"twins_match":false},"turn":null,"winner":null,"width":16,"pairs":[{"name":"A","owner":"copper","is_twin":true,"pads":[{"x":1,"y":10,"side":"top"},{"x":15,"y":0,"side":"top"}],"laid":[{"x":1,"y":10,"side":"top"}],"held":[{"x":2,"y":10,"side":"top"},{"x":3,"y":10,"side":"top"},{"x":4,"y":10,"side":"top"},{"x":5,"y":10,"side":"top"},{"x":6,"y":10,"side":"top"},{"x":7,"y":10,"side":"top"},{"x":8,"y":10,"side":"top"},{"x":9,"y":10,"side":"top"},{"x":10,"y":10,"side":"top"},{"x":10,"y":9,"side":"top"},{"x":10,"y":8,"side":"top"},{"x":11,"y":8,"side":"top"},{"x":11,"y":7,"side":"top"},{"x":12,"y":7,"side":"top"},{"x":12,"y":6,"side":"top"},{"x":13,"y":6,"side":"top"},{"x":14,"y":6,"side":"top"},{"x":14,"y":5,"side":"top"},{"x":14,"y":4,"side":"top"},{"x":15,"y":4,"side":"top"},{"x":15,"y":3,"side":"top"},{"x":15,"y":2,"side":"top"},{"x":15,"y":1,"side":"top"},{"x":15,"y":0,"side":"top"}],"advance":["east","east","east"],"length":24,"holes":0,"points":26},{"name":"B","owner":"copper","is_twin":true,"pads":[{"x":1,"y":14,"side":"bottom"},{"x":13,"y":0,"side":"top"}],"laid":[{"x":1,"y":14,"side":"bottom"}],"held":[{"x":1,"y":13,"side":"bottom"},{"x":0,"y":13,"side":"bottom"},{"x":0,"y":12,"side":"bottom"},{"x":0,"y":11,"side":"bottom"},{"x":0,"y":10,"side":"bottom"},{"x":0,"y":9,"side":"bottom"},{"x":0,"y":8,"side":"bottom"},{"x":0,"y":7,"side":"bottom"},{"x":0,"y":6,"side":"bottom"},{"x":0,"y":5,"side":"bottom"},{"x":0,"y":4,"side":"bottom"},{"x":0,"y":3,"side":"bottom"},{"x":0,"y":2,"side":"bottom"},{"x":0,"y":1,"side":"bottom"},{"x":1,"y":1,"side":"bottom"},{"x":1,"y":0,"side":"bottom"},{"x":2,"y":0,"side":"bottom"},{"x":3,"y":0,"side":"bottom"},{"x":4,"y":0,"side":"bottom"},{"x":5,"y":0,"side":"bottom"},{"x":6,"y":0,"side":"bottom"},{"x":7,"y":0,"side":"bottom"},{"x":8,"y":0,"side":"bottom"},{"x":9,"y":0,"side":"bottom"},{"x":10,"y":0,"side":"bottom"},{"x":11,"y":0,"side":"bottom"},{"x":12,"y":0,"side":"bottom"},{"x":13,"y":0,"side":"bottom"},{"x":13,"y":0,"side":"top"}],"advance":["north","west","north"],"length":28,"holes":1,"points":19},{"name":"C","owner":"copper","is_twin":false,"pads":[{"x":2,"y":1,"side":"bottom"},{"x":12,"y":5,"side":"top"}],"laid":[{"x":2,"y":1,"side":"bottom"}],"held":[{"x":3,"y":1,"side":"bottom"},{"x":4,"y":1,"side":"bottom"},{"x":5,"y":1,"side":"bottom"},{"x":6,"y":1,"side":"bottom"},{"x":7,"y":1,"side":"bottom"},{"x":8,"y":1,"side":"bottom"},{"x":9,"y":1,"side":"bottom"},{"x":10,"y":1,"side":"bottom"},{"x":11,"y":1,"side":"bottom"},{"x":11,"y":2,"side":"bottom"},{"x":11,"y":3,"side":"bottom"},{"x":11,"y":4,"side":"bottom"},{"x":12,"y":4,"side":"bottom"},{"x":12,"y":4,"side":"top"},{"x":12,"y":5,"side":"top"}],"advance":["east","east","east"],"length":14,"holes":1,"points":33},{"name":"D","owner":"copper","is_twin":false,"pads":[{"x":3,"y":9,"side":"top"},{"x":11,"y":5,"side":"bottom"}],"laid":[{"x":3,"y":9,"side":"top"}],"held":[{"x":4,"y":9,"side":"top"},{"x":5,"y":9,"side":"top"},{"x":6,"y":9,"side":"top"},{"x":6,"y":8,"side":"top"},{"x":6,"y":7,"side":"top"},{"x":7,"y":7,"side":"top"},{"x":8,"y":7,"side":"top"},{"x":8,"y":7,"side":"bottom"},{"x":9,"y":7,"side":"bottom"},{"x":10,"y":7,"side":"bottom"},{"x":11,"y":7,"side":"bottom"},{"x":11,"y":6,"side":"bottom"},{"x":11,"y":5,"side":"bottom"}],"advance":["east","east","east"],"length":12,"holes":1,"points":35},{"name":"E","owner":"copper","is_twin":false,"pads":[{"x":1,"y":12,"side":"bottom"},{"x":12,"y":13,"side":"top"}],"laid":[{"x":1,"y":12,"side":"bottom"}],"held":[{"x":2,"y":12,"side":"bottom"},{"x":2,"y":13,"side":"bottom"},{"x":3,"y":13,"side":"bottom"},{"x":4,"y":13,"side":"bottom"},{"x":5,"y":13,"side":"bottom"},{"x":6,"y":13,"side":"bottom"},{"x":7,"y":13,"side":"bottom"},{"x":8,"y":13,"side":"bottom"},{"x":9,"y":13,"side":"bottom"},{"x":10,"y":13,"side":"bottom"},{"x":11,"y":13,"side":"bottom"},{"x":12,"y":13,"side":"bottom"},{"x":12,"y":13,"side":"top"}],"advance":["east","south","east"],"length":12,"holes":1,"points":35},{"name":"F","owner":"copper","is_twin":false,"pads":[{"x":0,"y":4,"side":"top"},{"x":10,"y":15,"side":"top"}],"laid":[{"x":0,"y":4,"side":"top"}],"held":[{"x":0,"y":5,"side":"top"},{"x":0,"y":6,"side":"top"},{"x":0,"y":7,"side":"top"},{"x":0,"y":8,"side":"top"},{"x":0,"y":9,"side":"top"},{"x":0,"y":10,"side":"top"},{"x":0,"y":11,"side":"top"},{"x":1,"y":11,"side":"top"},{"x":2,"y":11,"side":"top"},{"x":3,"y":11,"side":"top"},{"x":4,"y":11,"side":"top"},{"x":5,"y":11,"side":"top"},{"x":6,"y":11,"side":"top"},{"x":7,"y":11,"side":"top"},{"x":8,"y":11,"side":"top"},{"x":9,"y":11,"side":"top"},{"x":9,"y":12,"side":"top"},{"x":9,"y":13,"side":"top"},{"x":9,"y":14,"side":"top"},{"x":10,"y":14,"side":"top"},{"x":10,"y":15,"side":"top"}],"advance":["south","south","south"],"length":21,"holes":0,"points":29},{"name":"G","owner":"tin","is_twin":true,"pads":[{"x":10,"y":1,"side":"top"},{"x":0,"y":15,"side":"top"}],"laid":[{"x":10,"y":1,"side":"top"}],"held":[{"x":10,"y":2,"side":"top"},{"x":10,"y":3,"side":"top"},{"x":10,"y":4,"side":"top"},{"x":10,"y":5,"side":"top"},{"x":10,"y":6,"side":"top"},{"x":9,"y":6,"side":"top"},{"x":9,"y":7,"side":"top"},{"x":9,"y":8,"side":"top"},{"x":9,"y":9,"side":"top"},{"x":9,"y":9,"side":"bottom"},{"x":9,"y":10,"side":"bottom"},{"x":8,"y":10,"side":"bottom"},{"x":8,"y":11,"side":"bottom"},{"x":8,"y":12,"side":"bottom"},{"x":7,"y":12,"side":"bottom"},{"x":7,"y":12,"side":"top"},{"x":7,"y":13,"side":"top"},{"x":7,"y":14,"side":"top"},{"x":6,"y":14,"side":"top"},{"x":5,"y":14,"side":"top"},{"x":4,"y":14,"side":"top"},{"x":3,"y":14,"side":"top"},{"x":3,"y":15,"side":"top"},{"x":2,"y":15,"side":"top"},{"x":1,"y":15,"side":"top"},{"x":0,"y":15,"side":"top"}],"advance":["south","south","south"],"length":24,"holes":2,"points":20},{"name":"H","owner":"tin","is_twin":true,"pads":[{"x":14,"y":1,"side":"bottom"},{"x":0,"y":13,"side":"top"}],"laid":[{"x":14,"y":1,"side":"bottom"}],"held":[{"x":14,"y":2,"side":"bottom"},{"x":14,"y":3,"side":"bottom"},{"x":14,"y":4,"side":"bottom"},{"x":14,"y":5,"side":"bottom"},{"x":14,"y":6,"side":"bottom"},{"x":14,"y":7,"side":"bottom"},{"x":14,"y":8,"side":"bottom"},{"x":14,"y":9,"side":"bottom"},{"x":14,"y":10,"side":"bottom"},{"x":14,"y":11,"side":"bottom"},{"x":14,"y":12,"side":"bottom"},{"x":14,"y":13,"side":"bottom"},{"x":14,"y":14,"side":"bottom"},{"x":13,"y":14,"side":"bottom"},{"x":12,"y":14,"side":"bottom"},{"x":11,"y":14,"side":"bottom"},{"x":10,"y":14,"side":"bottom"},{"x":9,"y":14,"side":"bottom"},{"x":8,"y":14,"side":"bottom"},{"x":7,"y":14,"side":"bottom"},{"x":6,"y":14,"side":"bottom"},{"x":5,"y":14,"side":"bottom"},{"x":4,"y":14,"side":"bottom"},{"x":3,"y":14,"side":"bottom"},{"x":2,"y":14,"side":"bottom"},{"x":2,"y":14,"side":"top"},{"x":1,"y":14,"side":"top"},{"x":1,"y":13,"side":"top"},{"x":0,"y":13,"side":"top"}],"advance":["south","south","south"],"length":28,"holes":1,"points":19},{"name":"I","owner":"tin","is_twin":false,"pads":[{"x":1,"y":2,"side":"bottom"},{"x":5,"y":12,"side":"top"}],"laid":[{"x":1,"y":2,"side":"bottom"}],"held":[{"x":1,"y":3,"side":"bottom"},{"x":1,"y":4,"side":"bottom"},{"x":1,"y":5,"side":"bottom"},{"x":2,"y":5,"side":"bottom"},{"x":2,"y":6,"side":"bottom"},{"x":2,"y":7,"side":"bottom"},{"x":2,"y":8,"side":"bottom"},{"x":2,"y":9,"side":"bottom"},{"x":3,"y":9,"side":"bottom"},{"x":3,"y":10,"side":"bottom"},{"x":3,"y":11,"side":"bottom"},{"x":3,"y":12,"side":"bottom"},{"x":4,"y":12,"side":"bottom"},{"x":5,"y":12,"side":"bottom"},{"x":5,"y":12,"side":"top"}],"advance":["south","south","south"],"length":14,"holes":1,"points":33},{"name":"J","owner":"tin","is_twin":false,"pads":[{"x":9,"y":3,"side":"top"},{"x":5,"y":11,"side":"bottom"}],"laid":[{"x":9,"y":3,"side":"top"}],"held":[{"x":9,"y":3,"side":"bottom"},{"x":9,"y":4,"side":"bottom"},{"x":9,"y":5,"side":"bottom"},{"x":9,"y":6,"side":"bottom"},{"x":8,"y":6,"side":"bottom"},{"x":7,"y":6,"side":"bottom"},{"x":7,"y":7,"side":"bottom"},{"x":7,"y":8,"side":"bottom"},{"x":7,"y":9,"side":"bottom"},{"x":7,"y":10,"side":"bottom"},{"x":7,"y":11,"side":"bottom"},{"x":6,"y":11,"side":"bottom"},{"x":5,"y":11,"side":"bottom"}],"advance":["drill"],"length":12,"holes":1,"points":35},{"name":"K","owner":"tin","is_twin":false,"pads":[{"x":12,"y":1,"side":"bottom"},{"x":13,"y":12,"side":"top"}],"laid":[{"x":12,"y":1,"side":"bottom"}],"held":[{"x":13,"y":1,"side":"bottom"},{"x":13,"y":2,"side":"bottom"},{"x":13,"y":3,"side":"bottom"},{"x":13,"y":4,"side":"bottom"},{"x":13,"y":5,"side":"bottom"},{"x":13,"y":6,"side":"bottom"},{"x":13,"y":7,"side":"bottom"},{"x":13,"y":7,"side":"top"},{"x":13,"y":8,"side":"top"},{"x":13,"y":9,"side":"top"},{"x":13,"y":10,"side":"top"},{"x":13,"y":11,"side":"top"},{"x":13,"y":12,"side":"top"}],"advance":["east","south","south"],"length":12,"holes":1,"points":35},{"name":"L","owner":"tin","is_twin":false,"pads":[{"x":4,"y":0,"side":"top"},{"x":15,"y":10,"side":"top"}],"laid":[{"x":4,"y":0,"side":"top"}],"held":[{"x":5,"y":0,"side":"top"},{"x":6,"y":0,"side":"top"},{"x":7,"y":0,"side":"top"},{"x":8,"y":0,"side":"top"},{"x":9,"y":0,"side":"top"},{"x":10,"y":0,"side":"top"},{"x":11,"y":0,"side":"top"},{"x":12,"y":0,"side":"top"},{"x":12,"y":1,"side":"top"},{"x":13,"y":1,"side":"top"},{"x":14,"y":1,"side":"top"},{"x":14,"y":0,"side":"top"},{"x":14,"y":0,"side":"bottom"},{"x":15,"y":0,"side":"bottom"},{"x":15,"y":1,"side":"bottom"},{"x":15,"y":2,"side":"bottom"},{"x":15,"y":3,"side":"bottom"},{"x":15,"y":4,"side":"bottom"},{"x":15,"y":5,"side":"bottom"},{"x":15,"y":6,"side":"bottom"},{"x":15,"y":7,"side":"bottom"},{"x":15,"y":8,"side":"bottom"},{"x":15,"y":9,"side":"bottom"},{"x":15,"y":10,"side":"bottom"},{"x":15,"y":10,"side":"top"}],"advance":["east","east","east"],"length":23,"holes":2,"points":21}],"moves":[]}

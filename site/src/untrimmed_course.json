{"holes":[
{"name":"Rainbow","layout":{"rails":[
{"start":{"x":88,"y":296},"end":{"x":1064,"y":296},"bow":240},
{"start":{"x":1064,"y":296},"end":{"x":872,"y":444},"bow":120},
{"start":{"x":872,"y":444},"end":{"x":280,"y":444},"bow":-148},
{"start":{"x":280,"y":444},"end":{"x":88,"y":296},"bow":120}],
"tee":{"x":208,"y":360},"cup":{"x":944,"y":352},
"materials":{"carpet_roll":10.0,"rebound":70,"curve_loss":10,"bend_limit":24}},"is_ticked":false},
{"name":"Horseshoe","layout":{"rails":[
{"start":{"x":224,"y":64},"end":{"x":816,"y":64},"bow":0},
{"start":{"x":816,"y":64},"end":{"x":816,"y":512},"bow":224},
{"start":{"x":816,"y":512},"end":{"x":224,"y":512},"bow":0},
{"start":{"x":224,"y":512},"end":{"x":224,"y":288},"bow":112},
{"start":{"x":224,"y":288},"end":{"x":224,"y":64},"bow":112},
{"start":{"x":224,"y":288},"end":{"x":768,"y":288},"bow":0}],
"tee":{"x":480,"y":400},"cup":{"x":528,"y":144},
"materials":{"carpet_roll":10.0,"rebound":70,"curve_loss":10,"bend_limit":24}},"is_ticked":true},
{"name":"Keyhole","layout":{"rails":[
{"start":{"x":96,"y":192},"end":{"x":640,"y":192},"bow":0},
{"start":{"x":640,"y":192},"end":{"x":1080,"y":288},"bow":180},
{"start":{"x":1080,"y":288},"end":{"x":640,"y":384},"bow":180},
{"start":{"x":640,"y":384},"end":{"x":96,"y":384},"bow":0},
{"start":{"x":96,"y":384},"end":{"x":96,"y":192},"bow":0},
{"start":{"x":816,"y":336},"end":{"x":816,"y":240},"bow":24}],
"tee":{"x":192,"y":288},"cup":{"x":888,"y":288},
"materials":{"carpet_roll":10.0,"rebound":70,"curve_loss":10,"bend_limit":24}},"is_ticked":true}],"open":0,
"lumber":{"supplies":[[24,{"board_feet":16,"price":21.50}]],"kerf_eighths":1,"spare_inches":2}}

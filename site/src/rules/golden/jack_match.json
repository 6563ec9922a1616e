{"seed":2,"opponent":"odile","goal":13,"tossed_rounds":1,"openings":[
{"launch":{"direction":-9.1,"speed":4.95,"loft":12,"backspin":0}},
{"launch":{"direction":24.5,"speed":6.4,"loft":12,"backspin":0},"placed":{"x":1174,"y":5714}},
{"launch":{"direction":1.2,"speed":5.05,"loft":12,"backspin":0}}
],"throws":[
{"direction":19,"speed":7,"loft":12,"backspin":0},
{"direction":0.51,"speed":4.639,"loft":12,"backspin":0},
{"direction":1.3,"speed":4.968,"loft":12,"backspin":0},
{"direction":-0.35,"speed":4.709,"loft":12,"backspin":0},
{"direction":0.79,"speed":6.849,"loft":58,"backspin":65},
{"direction":1.43,"speed":5.012,"loft":12,"backspin":0},
{"direction":-0.23,"speed":5.145,"loft":12,"backspin":0},
{"direction":-2.54,"speed":4.931,"loft":12,"backspin":0},
{"direction":-9.42,"speed":4.795,"loft":12,"backspin":0},
{"direction":-10.19,"speed":4.832,"loft":12,"backspin":0},
{"direction":-9.75,"speed":4.722,"loft":12,"backspin":0},
{"direction":-10.47,"speed":7.118,"loft":28,"backspin":70},
{"direction":1.73,"speed":7.65,"loft":58,"backspin":65},
{"direction":0.5,"speed":7.583,"loft":28,"backspin":70},
{"direction":5,"speed":8.08,"loft":28,"backspin":70},
{"direction":3.68,"speed":5.252,"loft":12,"backspin":0},
{"direction":-7.58,"speed":6.775,"loft":58,"backspin":65},
{"direction":-8.54,"speed":5.099,"loft":12,"backspin":0},
{"direction":-6.34,"speed":7.095,"loft":58,"backspin":65},
{"direction":-8.43,"speed":5.854,"loft":35,"backspin":25},
{"direction":-8.71,"speed":5.213,"loft":12,"backspin":0},
{"direction":-6.37,"speed":7.437,"loft":58,"backspin":65},
{"direction":-6.82,"speed":7.494,"loft":28,"backspin":70},
{"direction":-12.75,"speed":5.17,"loft":12,"backspin":0},
{"direction":8.08,"speed":5.049,"loft":12,"backspin":0},
{"direction":7.94,"speed":5.896,"loft":35,"backspin":25},
{"direction":11.3,"speed":5.148,"loft":12,"backspin":0},
{"direction":10.21,"speed":5.511,"loft":12,"backspin":0},
{"direction":10.42,"speed":5.18,"loft":12,"backspin":0},
{"direction":8.77,"speed":5.316,"loft":12,"backspin":0},
{"direction":9.77,"speed":4.838,"loft":12,"backspin":0},
{"direction":9.32,"speed":5.84,"loft":35,"backspin":25}
]}

{"ceremonies":[{"name":"Haldi","is_after_dark":false},{"name":"Mehndi","is_after_dark":false},{"name":"Sangeet","is_after_dark":true},{"name":"Baraat","is_after_dark":false},{"name":"Reception","is_after_dark":true}],"supplies":{"flowers":[],"light_step":500},"yard":{"width":2000,"depth":1400},"anchors":[[1,{"kind":"hook","spot":{"x":0,"y":1120},"height":560}],[2,{"kind":"hook","spot":{"x":0,"y":560},"height":560}],[3,{"kind":"hook","spot":{"x":285,"y":0},"height":600}],[4,{"kind":"hook","spot":{"x":780,"y":0},"height":640}],[5,{"kind":"hook","spot":{"x":1220,"y":0},"height":640}],[6,{"kind":"hook","spot":{"x":1715,"y":0},"height":600}],[7,{"kind":"hook","spot":{"x":2000,"y":560},"height":560}],[8,{"kind":"hook","spot":{"x":2000,"y":1120},"height":560}],[9,{"kind":"pole","spot":{"x":1000,"y":700},"height":780}],[10,{"kind":"pole","spot":{"x":700,"y":560},"height":500}],[11,{"kind":"pole","spot":{"x":1300,"y":560},"height":500}],[12,{"kind":"pole","spot":{"x":700,"y":1120},"height":500}],[13,{"kind":"pole","spot":{"x":1300,"y":1120},"height":500}]],"strands":[[1,{"day":0,"from":9,"to":1,"material":{"garland":"yellow_marigold"},"sag":130}],[2,{"day":0,"from":9,"to":3,"material":{"garland":"yellow_marigold"},"sag":130}],[3,{"day":0,"from":9,"to":5,"material":{"garland":"yellow_marigold"},"sag":130}],[4,{"day":0,"from":9,"to":7,"material":{"garland":"yellow_marigold"},"sag":130}],[5,{"day":0,"from":9,"to":2,"material":{"garland":"orange_marigold"},"sag":130}],[6,{"day":0,"from":9,"to":4,"material":{"garland":"orange_marigold"},"sag":130}],[7,{"day":0,"from":9,"to":6,"material":{"garland":"orange_marigold"},"sag":130}],[8,{"day":0,"from":9,"to":8,"material":{"garland":"orange_marigold"},"sag":130}],[9,{"day":0,"from":1,"to":2,"material":{"garland":"yellow_marigold"},"sag":90}],[10,{"day":0,"from":2,"to":3,"material":{"garland":"yellow_marigold"},"sag":90}],[11,{"day":0,"from":3,"to":4,"material":{"garland":"yellow_marigold"},"sag":90}],[12,{"day":0,"from":4,"to":5,"material":{"garland":"yellow_marigold"},"sag":90}],[13,{"day":0,"from":5,"to":6,"material":{"garland":"yellow_marigold"},"sag":90}],[14,{"day":0,"from":6,"to":7,"material":{"garland":"yellow_marigold"},"sag":90}],[15,{"day":0,"from":7,"to":8,"material":{"garland":"yellow_marigold"},"sag":90}],[16,{"day":0,"from":4,"to":5,"material":{"garland":"mango_leaf"},"sag":140}],[17,{"day":1,"from":1,"to":2,"material":{"lights":"fairy"},"sag":40}],[18,{"day":1,"from":2,"to":3,"material":{"lights":"fairy"},"sag":40}],[19,{"day":1,"from":3,"to":4,"material":{"lights":"fairy"},"sag":40}],[20,{"day":1,"from":4,"to":5,"material":{"lights":"fairy"},"sag":40}],[21,{"day":1,"from":5,"to":6,"material":{"lights":"fairy"},"sag":40}],[22,{"day":1,"from":6,"to":7,"material":{"lights":"fairy"},"sag":40}],[23,{"day":1,"from":7,"to":8,"material":{"lights":"fairy"},"sag":40}],[24,{"day":1,"from":3,"to":4,"material":{"garland":"mango_leaf"},"sag":100}],[25,{"day":1,"from":4,"to":5,"material":{"garland":"mango_leaf"},"sag":100}],[26,{"day":1,"from":5,"to":6,"material":{"garland":"mango_leaf"},"sag":100}],[27,{"day":1,"from":10,"to":11,"material":{"garland":"mango_leaf"},"sag":70}],[28,{"day":1,"from":11,"to":13,"material":{"garland":"mango_leaf"},"sag":70}],[29,{"day":1,"from":13,"to":12,"material":{"garland":"mango_leaf"},"sag":70}],[30,{"day":1,"from":12,"to":10,"material":{"garland":"mango_leaf"},"sag":70}],[31,{"day":1,"from":10,"to":11,"material":{"garland":"yellow_marigold"},"sag":130}],[32,{"day":1,"from":11,"to":13,"material":{"garland":"yellow_marigold"},"sag":130}],[33,{"day":1,"from":13,"to":12,"material":{"garland":"yellow_marigold"},"sag":130}],[34,{"day":1,"from":12,"to":10,"material":{"garland":"yellow_marigold"},"sag":130}],[35,{"day":1,"from":1,"to":12,"material":{"garland":"orange_marigold"},"sag":110}],[36,{"day":1,"from":2,"to":10,"material":{"garland":"orange_marigold"},"sag":110}],[37,{"day":1,"from":3,"to":10,"material":{"garland":"orange_marigold"},"sag":110}],[38,{"day":1,"from":6,"to":11,"material":{"garland":"orange_marigold"},"sag":110}],[39,{"day":1,"from":7,"to":11,"material":{"garland":"orange_marigold"},"sag":110}],[40,{"day":1,"from":8,"to":13,"material":{"garland":"orange_marigold"},"sag":110}],[41,{"day":2,"from":1,"to":2,"material":{"lights":"fairy"},"sag":40}],[42,{"day":2,"from":2,"to":3,"material":{"lights":"fairy"},"sag":40}],[43,{"day":2,"from":3,"to":4,"material":{"lights":"fairy"},"sag":40}],[44,{"day":2,"from":4,"to":5,"material":{"lights":"fairy"},"sag":40}],[45,{"day":2,"from":5,"to":6,"material":{"lights":"fairy"},"sag":40}],[46,{"day":2,"from":6,"to":7,"material":{"lights":"fairy"},"sag":40}],[47,{"day":2,"from":7,"to":8,"material":{"lights":"fairy"},"sag":40}],[48,{"day":2,"from":9,"to":1,"material":{"lights":"festoon"},"sag":110}],[49,{"day":2,"from":9,"to":3,"material":{"lights":"festoon"},"sag":110}],[50,{"day":2,"from":9,"to":5,"material":{"lights":"festoon"},"sag":110}],[51,{"day":2,"from":9,"to":7,"material":{"lights":"festoon"},"sag":110}],[52,{"day":2,"from":9,"to":2,"material":{"lights":"colored"},"sag":110}],[53,{"day":2,"from":9,"to":4,"material":{"lights":"colored"},"sag":110}],[54,{"day":2,"from":9,"to":6,"material":{"lights":"colored"},"sag":110}],[55,{"day":2,"from":9,"to":8,"material":{"lights":"colored"},"sag":110}],[56,{"day":2,"from":3,"to":4,"material":{"garland":"orange_marigold"},"sag":120}],[57,{"day":2,"from":4,"to":5,"material":{"garland":"orange_marigold"},"sag":120}],[58,{"day":2,"from":5,"to":6,"material":{"garland":"orange_marigold"},"sag":120}],[59,{"day":3,"from":3,"to":4,"material":{"lights":"fairy"},"sag":40}],[60,{"day":3,"from":4,"to":5,"material":{"lights":"fairy"},"sag":40}],[61,{"day":3,"from":5,"to":6,"material":{"lights":"fairy"},"sag":40}],[62,{"day":3,"from":1,"to":2,"material":{"garland":"orange_marigold"},"sag":110}],[63,{"day":3,"from":2,"to":3,"material":{"garland":"orange_marigold"},"sag":110}],[64,{"day":3,"from":3,"to":4,"material":{"garland":"orange_marigold"},"sag":110}],[65,{"day":3,"from":4,"to":5,"material":{"garland":"orange_marigold"},"sag":110}],[66,{"day":3,"from":5,"to":6,"material":{"garland":"orange_marigold"},"sag":110}],[67,{"day":3,"from":6,"to":7,"material":{"garland":"orange_marigold"},"sag":110}],[68,{"day":3,"from":7,"to":8,"material":{"garland":"orange_marigold"},"sag":110}],[69,{"day":3,"from":2,"to":10,"material":{"garland":"yellow_marigold"},"sag":100}],[70,{"day":3,"from":10,"to":12,"material":{"garland":"yellow_marigold"},"sag":100}],[71,{"day":3,"from":12,"to":1,"material":{"garland":"yellow_marigold"},"sag":100}],[72,{"day":3,"from":7,"to":11,"material":{"garland":"yellow_marigold"},"sag":100}],[73,{"day":3,"from":11,"to":13,"material":{"garland":"yellow_marigold"},"sag":100}],[74,{"day":3,"from":13,"to":8,"material":{"garland":"yellow_marigold"},"sag":100}],[75,{"day":3,"from":4,"to":10,"material":{"garland":"orange_marigold"},"sag":90}],[76,{"day":3,"from":10,"to":11,"material":{"garland":"orange_marigold"},"sag":90}],[77,{"day":3,"from":11,"to":5,"material":{"garland":"orange_marigold"},"sag":90}],[78,{"day":3,"from":12,"to":13,"material":{"garland":"rose"},"sag":60}],[79,{"day":3,"from":12,"to":13,"material":{"garland":"orange_marigold"},"sag":190}],[80,{"day":3,"from":6,"to":11,"material":{"lights":"festoon"},"sag":60}],[81,{"day":3,"from":5,"to":7,"material":{"lights":"festoon"},"sag":110}],[82,{"day":4,"from":1,"to":2,"material":{"lights":"fairy"},"sag":40}],[83,{"day":4,"from":2,"to":3,"material":{"lights":"fairy"},"sag":40}],[84,{"day":4,"from":3,"to":4,"material":{"lights":"fairy"},"sag":40}],[85,{"day":4,"from":4,"to":5,"material":{"lights":"fairy"},"sag":40}],[86,{"day":4,"from":5,"to":6,"material":{"lights":"fairy"},"sag":40}],[87,{"day":4,"from":6,"to":7,"material":{"lights":"fairy"},"sag":40}],[88,{"day":4,"from":7,"to":8,"material":{"lights":"fairy"},"sag":40}],[89,{"day":4,"from":3,"to":4,"material":{"garland":"jasmine"},"sag":110}],[90,{"day":4,"from":4,"to":5,"material":{"garland":"jasmine"},"sag":110}],[91,{"day":4,"from":5,"to":6,"material":{"garland":"jasmine"},"sag":110}],[92,{"day":4,"from":10,"to":11,"material":{"garland":"rose"},"sag":70}],[93,{"day":4,"from":11,"to":13,"material":{"garland":"rose"},"sag":70}],[94,{"day":4,"from":13,"to":12,"material":{"garland":"rose"},"sag":70}],[95,{"day":4,"from":12,"to":10,"material":{"garland":"rose"},"sag":70}],[96,{"day":4,"from":10,"to":11,"material":{"garland":"orange_marigold"},"sag":130}],[97,{"day":4,"from":11,"to":13,"material":{"garland":"orange_marigold"},"sag":130}],[98,{"day":4,"from":13,"to":12,"material":{"garland":"orange_marigold"},"sag":130}],[99,{"day":4,"from":12,"to":10,"material":{"garland":"orange_marigold"},"sag":130}],[100,{"day":4,"from":1,"to":12,"material":{"lights":"festoon"},"sag":70}],[101,{"day":4,"from":2,"to":10,"material":{"lights":"festoon"},"sag":70}],[102,{"day":4,"from":4,"to":10,"material":{"lights":"festoon"},"sag":70}],[103,{"day":4,"from":5,"to":11,"material":{"lights":"festoon"},"sag":70}],[104,{"day":4,"from":7,"to":11,"material":{"lights":"festoon"},"sag":70}],[105,{"day":4,"from":8,"to":13,"material":{"lights":"festoon"},"sag":70}]],"processions":[[1,{"day":0,"route":{"traveler":"guests","width":160,"headroom":220,"stops":[{"x":1000,"y":0},{"x":1000,"y":300},{"x":650,"y":700},{"x":650,"y":1150}]}}],[2,{"day":1,"route":{"traveler":"canopy","width":220,"headroom":270,"stops":[{"x":1000,"y":0},{"x":1000,"y":840}]}}],[3,{"day":2,"route":{"traveler":"guests","width":160,"headroom":220,"stops":[{"x":1000,"y":0},{"x":1000,"y":300},{"x":1350,"y":700},{"x":1350,"y":1150}]}}],[4,{"day":3,"route":{"traveler":"horse","width":200,"headroom":350,"stops":[{"x":1000,"y":0},{"x":1000,"y":1300}]}}],[5,{"day":4,"route":{"traveler":"guests","width":160,"headroom":220,"stops":[{"x":1000,"y":0},{"x":1000,"y":840}]}}]]}
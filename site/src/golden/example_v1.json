{"name":"Main gym","length":34000,"width":24000,"units":"metric","snap_reach":250,"close_distance":200,"break_gap":25,"courts":[{"id":1,"name":"Basketball","color":"black","line_width":50,"length":{"least":24000,"size":28000,"most":28000},"width":{"least":14000,"size":15000,"most":15000},"clear_at_ends":2000,"clear_at_sides":2000,"markings":[{"name":"Center line","shape":{"line":[{"along":{"anchor":"middle","distance":0},"across":{"anchor":"near","distance":0}},{"along":{"anchor":"middle","distance":0},"across":{"anchor":"far","distance":0}}]},"at_both_ends":false,"on_both_sides":false},{"name":"Center circle","shape":{"arc":{"center":{"along":{"anchor":"middle","distance":0},"across":{"anchor":"middle","distance":0}},"radius":1800,"facing":0,"sweep":360}},"at_both_ends":false,"on_both_sides":false},{"name":"Lane line","shape":{"line":[{"along":{"anchor":"near","distance":0},"across":{"anchor":"middle","distance":-2450}},{"along":{"anchor":"near","distance":5800},"across":{"anchor":"middle","distance":-2450}}]},"at_both_ends":true,"on_both_sides":true},{"name":"Free-throw line","shape":{"line":[{"along":{"anchor":"near","distance":5800},"across":{"anchor":"middle","distance":-2450}},{"along":{"anchor":"near","distance":5800},"across":{"anchor":"middle","distance":2450}}]},"at_both_ends":true,"on_both_sides":false},{"name":"Free-throw arc","shape":{"arc":{"center":{"along":{"anchor":"near","distance":5800},"across":{"anchor":"middle","distance":0}},"radius":1800,"facing":0,"sweep":180}},"at_both_ends":true,"on_both_sides":false},{"name":"Three-point line","shape":{"line":[{"along":{"anchor":"near","distance":0},"across":{"anchor":"middle","distance":-6600}},{"along":{"anchor":"near","distance":2990},"across":{"anchor":"middle","distance":-6600}}]},"at_both_ends":true,"on_both_sides":true},{"name":"Three-point arc","shape":{"arc":{"center":{"along":{"anchor":"near","distance":1575},"across":{"anchor":"middle","distance":0}},"radius":6750,"facing":0,"sweep":155.8}},"at_both_ends":true,"on_both_sides":false}],"left":3000,"top":4500,"turns":0,"is_locked":false},{"id":2,"name":"Volleyball","color":"blue","line_width":50,"length":{"least":18000,"size":18000,"most":18000},"width":{"least":9000,"size":9000,"most":9000},"clear_at_ends":3000,"clear_at_sides":3000,"markings":[{"name":"Center line","shape":{"line":[{"along":{"anchor":"middle","distance":0},"across":{"anchor":"near","distance":0}},{"along":{"anchor":"middle","distance":0},"across":{"anchor":"far","distance":0}}]},"at_both_ends":false,"on_both_sides":false},{"name":"Attack line","shape":{"line":[{"along":{"anchor":"middle","distance":-3000},"across":{"anchor":"near","distance":0}},{"along":{"anchor":"middle","distance":-3000},"across":{"anchor":"far","distance":0}}]},"at_both_ends":true,"on_both_sides":false}],"left":22000,"top":3000,"turns":1,"is_locked":false},{"id":3,"name":"Futsal","color":"red","line_width":80,"length":{"least":25000,"size":28240,"most":42000},"width":{"least":15000,"size":15240,"most":25000},"clear_at_ends":2000,"clear_at_sides":1000,"markings":[{"name":"Center line","shape":{"line":[{"along":{"anchor":"middle","distance":0},"across":{"anchor":"near","distance":0}},{"along":{"anchor":"middle","distance":0},"across":{"anchor":"far","distance":0}}]},"at_both_ends":false,"on_both_sides":false},{"name":"Center circle","shape":{"arc":{"center":{"along":{"anchor":"middle","distance":0},"across":{"anchor":"middle","distance":0}},"radius":3000,"facing":0,"sweep":360}},"at_both_ends":false,"on_both_sides":false},{"name":"Penalty arc","shape":{"arc":{"center":{"along":{"anchor":"near","distance":0},"across":{"anchor":"middle","distance":1500}},"radius":6000,"facing":45,"sweep":90}},"at_both_ends":true,"on_both_sides":true},{"name":"Penalty line","shape":{"line":[{"along":{"anchor":"near","distance":6000},"across":{"anchor":"middle","distance":-1500}},{"along":{"anchor":"near","distance":6000},"across":{"anchor":"middle","distance":1500}}]},"at_both_ends":true,"on_both_sides":false}],"left":2880,"top":4380,"turns":0,"is_locked":false},{"id":4,"name":"Badminton","color":"green","line_width":40,"length":{"least":13400,"size":13400,"most":13400},"width":{"least":6100,"size":6100,"most":6100},"clear_at_ends":1500,"clear_at_sides":1200,"markings":[{"name":"Singles side line","shape":{"line":[{"along":{"anchor":"near","distance":0},"across":{"anchor":"near","distance":460}},{"along":{"anchor":"far","distance":0},"across":{"anchor":"near","distance":460}}]},"at_both_ends":false,"on_both_sides":true},{"name":"Long service line","shape":{"line":[{"along":{"anchor":"near","distance":760},"across":{"anchor":"near","distance":0}},{"along":{"anchor":"near","distance":760},"across":{"anchor":"far","distance":0}}]},"at_both_ends":true,"on_both_sides":false},{"name":"Short service line","shape":{"line":[{"along":{"anchor":"middle","distance":-1980},"across":{"anchor":"near","distance":0}},{"along":{"anchor":"middle","distance":-1980},"across":{"anchor":"far","distance":0}}]},"at_both_ends":true,"on_both_sides":false},{"name":"Center line","shape":{"line":[{"along":{"anchor":"near","distance":0},"across":{"anchor":"middle","distance":0}},{"along":{"anchor":"middle","distance":-1980},"across":{"anchor":"middle","distance":0}}]},"at_both_ends":true,"on_both_sides":false}],"left":3360,"top":5400,"turns":1,"is_locked":false},{"id":5,"name":"Badminton 2","color":"green","line_width":40,"length":{"least":13400,"size":13400,"most":13400},"width":{"least":6100,"size":6100,"most":6100},"clear_at_ends":1500,"clear_at_sides":1200,"markings":[{"name":"Singles side line","shape":{"line":[{"along":{"anchor":"near","distance":0},"across":{"anchor":"near","distance":460}},{"along":{"anchor":"far","distance":0},"across":{"anchor":"near","distance":460}}]},"at_both_ends":false,"on_both_sides":true},{"name":"Long service line","shape":{"line":[{"along":{"anchor":"near","distance":760},"across":{"anchor":"near","distance":0}},{"along":{"anchor":"near","distance":760},"across":{"anchor":"far","distance":0}}]},"at_both_ends":true,"on_both_sides":false},{"name":"Short service line","shape":{"line":[{"along":{"anchor":"middle","distance":-1980},"across":{"anchor":"near","distance":0}},{"along":{"anchor":"middle","distance":-1980},"across":{"anchor":"far","distance":0}}]},"at_both_ends":true,"on_both_sides":false},{"name":"Center line","shape":{"line":[{"along":{"anchor":"near","distance":0},"across":{"anchor":"middle","distance":0}},{"along":{"anchor":"middle","distance":-1980},"across":{"anchor":"middle","distance":0}}]},"at_both_ends":true,"on_both_sides":false}],"left":10900,"top":5400,"turns":1,"is_locked":false}]}
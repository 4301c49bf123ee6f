{"name":"Annex","length":31699,"width":21336,"units":"imperial","snap_reach":254,"close_distance":203,"break_gap":51,"courts":[{"id":1,"name":"Basketball","color":"black","line_width":50,"length":{"least":24000,"size":25603,"most":28000},"width":{"least":14000,"size":15240,"most":15240},"clear_at_ends":2000,"clear_at_sides":2000,"markings":[{"name":"Center line","shape":{"line":[{"along":{"anchor":"middle","distance":0},"across":{"anchor":"near","distance":0}},{"along":{"anchor":"middle","distance":0},"across":{"anchor":"far","distance":0}}]},"at_both_ends":false,"on_both_sides":false},{"name":"Center circle","shape":{"arc":{"center":{"along":{"anchor":"middle","distance":0},"across":{"anchor":"middle","distance":0}},"radius":1800,"facing":0,"sweep":360}},"at_both_ends":false,"on_both_sides":false},{"name":"Lane line","shape":{"line":[{"along":{"anchor":"near","distance":0},"across":{"anchor":"middle","distance":-2450}},{"along":{"anchor":"near","distance":5800},"across":{"anchor":"middle","distance":-2450}}]},"at_both_ends":true,"on_both_sides":true},{"name":"Free-throw line","shape":{"line":[{"along":{"anchor":"near","distance":5800},"across":{"anchor":"middle","distance":-2450}},{"along":{"anchor":"near","distance":5800},"across":{"anchor":"middle","distance":2450}}]},"at_both_ends":true,"on_both_sides":false},{"name":"Free-throw arc","shape":{"arc":{"center":{"along":{"anchor":"near","distance":5800},"across":{"anchor":"middle","distance":0}},"radius":1800,"facing":0,"sweep":180}},"at_both_ends":true,"on_both_sides":false},{"name":"Three-point line","shape":{"line":[{"along":{"anchor":"near","distance":0},"across":{"anchor":"middle","distance":-6600}},{"along":{"anchor":"near","distance":2990},"across":{"anchor":"middle","distance":-6600}}]},"at_both_ends":true,"on_both_sides":true},{"name":"Three-point arc","shape":{"arc":{"center":{"along":{"anchor":"near","distance":1575},"across":{"anchor":"middle","distance":0}},"radius":6750,"facing":0,"sweep":155.8}},"at_both_ends":true,"on_both_sides":false}],"left":3048,"top":3048,"turns":0,"is_locked":true},{"id":2,"name":"Volleyball","color":"blue","line_width":50,"length":{"least":18288,"size":18288,"most":18288},"width":{"least":9144,"size":9144,"most":9144},"clear_at_ends":3000,"clear_at_sides":3000,"markings":[{"name":"Center line","shape":{"line":[{"along":{"anchor":"middle","distance":0},"across":{"anchor":"near","distance":0}},{"along":{"anchor":"middle","distance":0},"across":{"anchor":"far","distance":0}}]},"at_both_ends":false,"on_both_sides":false},{"name":"Attack line","shape":{"line":[{"along":{"anchor":"middle","distance":-3000},"across":{"anchor":"near","distance":0}},{"along":{"anchor":"middle","distance":-3000},"across":{"anchor":"far","distance":0}}]},"at_both_ends":true,"on_both_sides":false}],"left":6705,"top":6096,"turns":0,"is_locked":false}]}
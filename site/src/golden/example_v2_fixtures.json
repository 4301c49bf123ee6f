{"stet_version":2,"name":"Main gym","length":2720000,"width":1920000,"units":"metric","snap_reach":20000,"close_distance":16000,"break_gap":2000,"courts":[{"id":1,"name":"Basketball","color":"black","line_width":4000,"length":{"least":1920000,"size":2240000,"most":2240000},"width":{"least":1120000,"size":1200000,"most":1200000},"clear_at_ends":160000,"clear_at_sides":160000,"markings":[{"name":"Center line","shape":{"line":[{"along":{"anchor":"middle","distance":0},"across":{"anchor":"near","distance":0}},{"along":{"anchor":"middle","distance":0},"across":{"anchor":"far","distance":0}}]},"at_both_ends":false,"on_both_sides":false},{"name":"Center circle","shape":{"arc":{"center":{"along":{"anchor":"middle","distance":0},"across":{"anchor":"middle","distance":0}},"radius":144000,"facing":0,"sweep":360}},"at_both_ends":false,"on_both_sides":false},{"name":"Lane line","shape":{"line":[{"along":{"anchor":"near","distance":0},"across":{"anchor":"middle","distance":-196000}},{"along":{"anchor":"near","distance":464000},"across":{"anchor":"middle","distance":-196000}}]},"at_both_ends":true,"on_both_sides":true},{"name":"Free-throw line","shape":{"line":[{"along":{"anchor":"near","distance":464000},"across":{"anchor":"middle","distance":-196000}},{"along":{"anchor":"near","distance":464000},"across":{"anchor":"middle","distance":196000}}]},"at_both_ends":true,"on_both_sides":false},{"name":"Free-throw arc","shape":{"arc":{"center":{"along":{"anchor":"near","distance":464000},"across":{"anchor":"middle","distance":0}},"radius":144000,"facing":0,"sweep":180}},"at_both_ends":true,"on_both_sides":false},{"name":"Three-point line","shape":{"line":[{"along":{"anchor":"near","distance":0},"across":{"anchor":"middle","distance":-528000}},{"along":{"anchor":"near","distance":239200},"across":{"anchor":"middle","distance":-528000}}]},"at_both_ends":true,"on_both_sides":true},{"name":"Three-point arc","shape":{"arc":{"center":{"along":{"anchor":"near","distance":126000},"across":{"anchor":"middle","distance":0}},"radius":540000,"facing":0,"sweep":155.8}},"at_both_ends":true,"on_both_sides":false}],"left":240000,"top":360000,"turns":0,"is_locked":false},{"id":2,"name":"Volleyball","color":"blue","line_width":4000,"length":{"least":1440000,"size":1440000,"most":1440000},"width":{"least":720000,"size":720000,"most":720000},"clear_at_ends":240000,"clear_at_sides":240000,"markings":[{"name":"Center line","shape":{"line":[{"along":{"anchor":"middle","distance":0},"across":{"anchor":"near","distance":0}},{"along":{"anchor":"middle","distance":0},"across":{"anchor":"far","distance":0}}]},"at_both_ends":false,"on_both_sides":false},{"name":"Attack line","shape":{"line":[{"along":{"anchor":"middle","distance":-240000},"across":{"anchor":"near","distance":0}},{"along":{"anchor":"middle","distance":-240000},"across":{"anchor":"far","distance":0}}]},"at_both_ends":true,"on_both_sides":false}],"left":1760000,"top":240000,"turns":1,"is_locked":false},{"id":3,"name":"Futsal","color":"red","line_width":6400,"length":{"least":2000000,"size":2259200,"most":3360000},"width":{"least":1200000,"size":1219200,"most":2000000},"clear_at_ends":160000,"clear_at_sides":80000,"markings":[{"name":"Center line","shape":{"line":[{"along":{"anchor":"middle","distance":0},"across":{"anchor":"near","distance":0}},{"along":{"anchor":"middle","distance":0},"across":{"anchor":"far","distance":0}}]},"at_both_ends":false,"on_both_sides":false},{"name":"Center circle","shape":{"arc":{"center":{"along":{"anchor":"middle","distance":0},"across":{"anchor":"middle","distance":0}},"radius":240000,"facing":0,"sweep":360}},"at_both_ends":false,"on_both_sides":false},{"name":"Penalty arc","shape":{"arc":{"center":{"along":{"anchor":"near","distance":0},"across":{"anchor":"middle","distance":120000}},"radius":480000,"facing":45,"sweep":90}},"at_both_ends":true,"on_both_sides":true},{"name":"Penalty line","shape":{"line":[{"along":{"anchor":"near","distance":480000},"across":{"anchor":"middle","distance":-120000}},{"along":{"anchor":"near","distance":480000},"across":{"anchor":"middle","distance":120000}}]},"at_both_ends":true,"on_both_sides":false}],"left":230400,"top":350400,"turns":0,"is_locked":false},{"id":4,"name":"Badminton","color":"green","line_width":3200,"length":{"least":1072000,"size":1072000,"most":1072000},"width":{"least":488000,"size":488000,"most":488000},"clear_at_ends":120000,"clear_at_sides":96000,"markings":[{"name":"Singles side line","shape":{"line":[{"along":{"anchor":"near","distance":0},"across":{"anchor":"near","distance":36800}},{"along":{"anchor":"far","distance":0},"across":{"anchor":"near","distance":36800}}]},"at_both_ends":false,"on_both_sides":true},{"name":"Long service line","shape":{"line":[{"along":{"anchor":"near","distance":60800},"across":{"anchor":"near","distance":0}},{"along":{"anchor":"near","distance":60800},"across":{"anchor":"far","distance":0}}]},"at_both_ends":true,"on_both_sides":false},{"name":"Short service line","shape":{"line":[{"along":{"anchor":"middle","distance":-158400},"across":{"anchor":"near","distance":0}},{"along":{"anchor":"middle","distance":-158400},"across":{"anchor":"far","distance":0}}]},"at_both_ends":true,"on_both_sides":false},{"name":"Center line","shape":{"line":[{"along":{"anchor":"near","distance":0},"across":{"anchor":"middle","distance":0}},{"along":{"anchor":"middle","distance":-158400},"across":{"anchor":"middle","distance":0}}]},"at_both_ends":true,"on_both_sides":false}],"left":268800,"top":432000,"turns":1,"is_locked":false},{"id":5,"name":"Badminton 2","color":"green","line_width":3200,"length":{"least":1072000,"size":1072000,"most":1072000},"width":{"least":488000,"size":488000,"most":488000},"clear_at_ends":120000,"clear_at_sides":96000,"markings":[{"name":"Singles side line","shape":{"line":[{"along":{"anchor":"near","distance":0},"across":{"anchor":"near","distance":36800}},{"along":{"anchor":"far","distance":0},"across":{"anchor":"near","distance":36800}}]},"at_both_ends":false,"on_both_sides":true},{"name":"Long service line","shape":{"line":[{"along":{"anchor":"near","distance":60800},"across":{"anchor":"near","distance":0}},{"along":{"anchor":"near","distance":60800},"across":{"anchor":"far","distance":0}}]},"at_both_ends":true,"on_both_sides":false},{"name":"Short service line","shape":{"line":[{"along":{"anchor":"middle","distance":-158400},"across":{"anchor":"near","distance":0}},{"along":{"anchor":"middle","distance":-158400},"across":{"anchor":"far","distance":0}}]},"at_both_ends":true,"on_both_sides":false},{"name":"Center line","shape":{"line":[{"along":{"anchor":"near","distance":0},"across":{"anchor":"middle","distance":0}},{"along":{"anchor":"middle","distance":-158400},"across":{"anchor":"middle","distance":0}}]},"at_both_ends":true,"on_both_sides":false}],"left":872000,"top":432000,"turns":1,"is_locked":false}],"fixtures":[]}
{"is_example":false,"boat":{"knots":7,"pots_an_hour":40,"longest_soak":7},"sketch":{"harbor":{"x":0,"y":100},"miles_across":10,"land":[],"grounds":[{"id":1,"name":"Reef","outline":{"corners":[{"x":50,"y":20},{"x":350,"y":20},{"x":350,"y":220},{"x":50,"y":220}]},"room":3},{"id":2,"name":"Sand","outline":{"corners":[{"x":450,"y":20},{"x":750,"y":20},{"x":750,"y":220},{"x":450,"y":220}]},"room":3}]},"strings":[{"id":10,"name":"Red","history":{"first":{"day":10,"spot":{"x":100,"y":100},"pots":20},"hauls":[{"day":13,"crabs":60,"lost":2,"added":1,"afterward":{"moved":{"x":500,"y":100}}}]}}],"next_id":100}

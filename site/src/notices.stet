// Short notices over the map.

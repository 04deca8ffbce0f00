# Seedling Tray Gap Filler

A TCP server that simulates a nursery robot, which removes weak seedlings from trays and fills the
gaps from a donor tray. Each connection has a robot of its own.

"""How far each mark reaches from its middle, or its line. These are kept apart from the program's own."""
HERD_RADIUS = 70
TOWN_RADIUS = 54
HAZARD_RADIUS = 78
MEDALLION_RADIUS = 40
GATE_RADIUS = 26
RANGE_RADIUS = 40
ROAD_RADIUS = 9.5

{"records":[[{"place":"station","choice":{"toward":["ilse",{"borrow":"rope"}]}},{"place":"station","choice":{"toward":["odile","greet"]}},{"place":"station","choice":{"toward":["matteo","greet"]}},{"place":"station","choice":{"halt":"rest"}},{"place":"station","choice":{"walk":"to_footbridge"}},{"place":"footbridge","choice":{"toward":["matteo","greet"]}},{"place":"footbridge","choice":{"toward":["odile",{"borrow":"crampons"}]}},{"place":"footbridge","choice":{"walk":"from_footbridge"}},{"place":"dairy","choice":{"toward":["anselm","greet"]}},{"place":"dairy","choice":{"toward":["ilse","greet"]}},{"place":"dairy","choice":{"toward":["matteo","greet"]}},{"place":"dairy","choice":{"toward":["odile","greet"]}},{"place":"dairy","choice":{"halt":"rest"}},{"place":"dairy","choice":{"walk":"to_larches"}},{"place":"larches","choice":{"toward":["anselm","go_around"]}},{"place":"larches","choice":{"toward":["matteo","greet"]}},{"place":"larches","choice":{"cross":"creep"}},{"place":"larches","choice":{"toward":["ilse","greet"]}},{"place":"larches","choice":{"toward":["odile",{"lend":"blanket"}]}},{"place":"larches","choice":{"toward":["odile","greet"]}},{"place":"larches","choice":{"walk":"from_larches"}},{"place":"chapel","choice":{"toward":["anselm","greet"]}},{"place":"chapel","choice":{"halt":"press_on"}}],[{"place":"station","choice":{"toward":["berta","block"]}},{"place":"station","choice":{"toward":["odile","greet"]}},{"place":"station","choice":{"halt":{"pack":"crampons"}}},{"place":"station","choice":{"toward":["matteo","block"]}},{"place":"station","choice":{"toward":["matteo","greet"]}},{"place":"station","choice":{"toward":["berta","greet"]}},{"place":"station","choice":{"walk":"to_footbridge"}},{"place":"footbridge","choice":{"toward":["ilse","go_around"]}},{"place":"footbridge","choice":{"toward":["odile","block"]}},{"place":"footbridge","choice":{"toward":["matteo","greet"]}},{"place":"footbridge","choice":{"walk":"from_footbridge"}},{"place":"dairy","choice":{"toward":["ilse","block"]}},{"place":"dairy","choice":{"toward":["odile","block"]}},{"place":"dairy","choice":{"toward":["ilse","greet"]}},{"place":"dairy","choice":{"toward":["odile","greet"]}},{"place":"dairy","choice":{"halt":"rest"}},{"place":"dairy","choice":{"toward":["berta","greet"]}},{"place":"dairy","choice":{"walk":"to_larches"}},{"place":"larches","choice":{"toward":["matteo","greet"]}},{"place":"larches","choice":{"cross":"attempt"}},{"place":"larches","choice":"wait_for_help"},{"place":"larches","choice":{"toward":["berta","greet"]}},{"place":"larches","choice":{"toward":["ilse","greet"]}},{"place":"larches","choice":{"toward":["odile","greet"]}},{"place":"larches","choice":{"walk":"from_larches"}},{"place":"chapel","choice":{"toward":["berta","block"]}},{"place":"chapel","choice":{"toward":["ilse","greet"]}},{"place":"chapel","choice":{"toward":["matteo","greet"]}},{"place":"chapel","choice":{"toward":["berta","greet"]}},{"place":"chapel","choice":{"toward":["ilse","block"]}},{"place":"chapel","choice":{"toward":["odile","block"]}},{"place":"chapel","choice":{"halt":"rest"}}],[{"place":"station","choice":{"toward":["odile","block"]}},{"place":"station","choice":{"toward":["odile","greet"]}},{"place":"station","choice":{"halt":{"pack":"rope"}}},{"place":"station","choice":{"toward":["berta","greet"]}},{"place":"station","choice":{"toward":["berta","block"]}},{"place":"station","choice":{"walk":"to_footbridge"}},{"place":"footbridge","choice":{"cross":"attempt"}},{"place":"footbridge","choice":"wait_for_help"},{"place":"footbridge","choice":{"toward":["anselm","greet"]}},{"place":"footbridge","choice":{"toward":["odile","greet"]}},{"place":"footbridge","choice":{"toward":["anselm","block"]}},{"place":"footbridge","choice":{"walk":"from_footbridge"}},{"place":"dairy","choice":{"halt":"rest"}},{"place":"dairy","choice":{"walk":"to_larches"}},{"place":"larches","choice":{"toward":["berta","greet"]}},{"place":"larches","choice":{"toward":["anselm","greet"]}},{"place":"larches","choice":{"toward":["matteo","greet"]}},{"place":"larches","choice":{"toward":["odile","greet"]}},{"place":"larches","choice":{"cross":"stroll"}},{"place":"larches","choice":{"walk":"from_larches"}},{"place":"chapel","choice":{"toward":["berta","greet"]}},{"place":"chapel","choice":{"toward":["anselm","greet"]}},{"place":"chapel","choice":{"toward":["matteo","block"]}},{"place":"chapel","choice":{"toward":["odile","greet"]}},{"place":"chapel","choice":{"toward":["matteo","greet"]}},{"place":"chapel","choice":{"halt":"rest"}}],[{"place":"station","choice":{"toward":["berta","greet"]}},{"place":"station","choice":{"toward":["anselm","greet"]}},{"place":"station","choice":{"toward":["odile","greet"]}},{"place":"station","choice":{"halt":{"pack":"blanket"}}},{"place":"station","choice":{"walk":"to_footbridge"}},{"place":"footbridge","choice":{"toward":["anselm","help"]}},{"place":"footbridge","choice":{"toward":["odile","greet"]}},{"place":"footbridge","choice":{"cross":"stroll"}},{"place":"footbridge","choice":{"toward":["berta","greet"]}},{"place":"footbridge","choice":{"toward":["berta","help"]}},{"place":"footbridge","choice":{"walk":"from_footbridge"}},{"place":"dairy","choice":{"toward":["berta","greet"]}},{"place":"dairy","choice":{"toward":["anselm","greet"]}},{"place":"dairy","choice":{"toward":["ilse","block"]}},{"place":"dairy","choice":{"toward":["odile","greet"]}},{"place":"dairy","choice":{"halt":"press_on"}},{"place":"dairy","choice":{"walk":"to_larches"}},{"place":"larches","choice":{"cross":"creep"}},{"place":"larches","choice":{"toward":["berta","greet"]}},{"place":"larches","choice":{"toward":["anselm","abandon"]}},{"place":"larches","choice":{"toward":["odile","greet"]}},{"place":"larches","choice":{"toward":["berta","block"]}},{"place":"larches","choice":{"toward":["anselm","help"]}},{"place":"larches","choice":{"toward":["ilse","greet"]}},{"place":"larches","choice":{"toward":["ilse","block"]}},{"place":"larches","choice":{"walk":"from_larches"}},{"place":"chapel","choice":{"toward":["berta","greet"]}},{"place":"chapel","choice":{"toward":["anselm","block"]}},{"place":"chapel","choice":{"toward":["anselm","greet"]}},{"place":"chapel","choice":{"toward":["berta","block"]}},{"place":"chapel","choice":{"halt":"rest"}}],[{"place":"station","choice":{"halt":"rest"}},{"place":"station","choice":{"toward":["berta","greet"]}},{"place":"station","choice":{"toward":["anselm",{"borrow":"crampons"}]}},{"place":"station","choice":{"toward":["matteo","greet"]}},{"place":"station","choice":{"toward":["anselm","greet"]}},{"place":"station","choice":{"walk":"to_footbridge"}},{"place":"footbridge","choice":{"toward":["ilse","go_around"]}},{"place":"footbridge","choice":{"toward":["anselm","greet"]}},{"place":"footbridge","choice":{"toward":["ilse","help"]}},{"place":"footbridge","choice":{"toward":["matteo",{"borrow":"blanket"}]}},{"place":"footbridge","choice":{"cross":"stroll"}},{"place":"footbridge","choice":{"toward":["berta","greet"]}},{"place":"footbridge","choice":{"toward":["matteo","greet"]}},{"place":"footbridge","choice":{"walk":"from_footbridge"}},{"place":"dairy","choice":{"toward":["anselm","greet"]}},{"place":"dairy","choice":{"toward":["ilse","block"]}},{"place":"dairy","choice":{"toward":["berta","greet"]}},{"place":"dairy","choice":{"toward":["berta",{"lend":"blanket"}]}},{"place":"dairy","choice":{"toward":["berta",{"borrow":"rope"}]}},{"place":"dairy","choice":{"toward":["berta",{"borrow":"crampons"}]}},{"place":"dairy","choice":{"toward":["ilse","greet"]}},{"place":"dairy","choice":{"halt":"favor"}},{"place":"dairy","choice":{"walk":"to_larches"}},{"place":"larches","choice":{"toward":["berta",{"borrow":"blanket"}]}},{"place":"larches","choice":{"toward":["anselm","go_around"]}},{"place":"larches","choice":{"toward":["matteo","greet"]}},{"place":"larches","choice":{"toward":["berta",{"lend":"crampons"}]}},{"place":"larches","choice":{"toward":["berta",{"lend":"rope"}]}},{"place":"larches","choice":{"toward":["berta","block"]}},{"place":"larches","choice":{"toward":["anselm","greet"]}},{"place":"larches","choice":{"toward":["berta","greet"]}},{"place":"larches","choice":{"toward":["berta","help"]}},{"place":"larches","choice":{"toward":["ilse","greet"]}},{"place":"larches","choice":{"cross":"creep"}},{"place":"larches","choice":{"walk":"from_larches"}},{"place":"chapel","choice":{"toward":["berta",{"borrow":"rope"}]}},{"place":"chapel","choice":{"toward":["anselm","greet"]}},{"place":"chapel","choice":{"toward":["ilse","block"]}},{"place":"chapel","choice":{"toward":["matteo","greet"]}},{"place":"chapel","choice":{"toward":["ilse","greet"]}},{"place":"chapel","choice":{"toward":["berta","greet"]}},{"place":"chapel","choice":{"halt":"favor"}},{"place":"chapel","choice":{"walk":"to_ridge"}},{"place":"ridge","choice":{"cross":{"use_tool":"rope"}}},{"place":"ridge","choice":{"leave":"rope"}},{"place":"ridge","choice":{"walk":"from_ridge"}}]]}

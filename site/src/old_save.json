{"records":[[{"place":"station","choice":{"halt":{"pack":"crampons"}}},{"place":"station","choice":{"walk":"to_footbridge"}},{"place":"footbridge","choice":{"cross":"creep"}},{"place":"footbridge","choice":{"walk":"from_footbridge"}},{"place":"dairy","choice":{"halt":"rest"}},{"place":"dairy","choice":{"walk":"to_larches"}},{"place":"larches","choice":{"cross":"creep"}},{"place":"larches","choice":{"walk":"from_larches"}},{"place":"chapel","choice":{"halt":{"pocket":"lantern"}}},{"place":"chapel","choice":{"walk":"to_ridge"}},{"place":"ridge","choice":{"cross":"attempt"}},{"place":"ridge","choice":"wait_for_help"}],[{"place":"station","choice":{"halt":{"pack":"blanket"}}},{"place":"station","choice":{"walk":"to_footbridge"}},{"place":"footbridge","choice":{"toward":["berta","help"]}},{"place":"footbridge","choice":{"cross":"rush"}},{"place":"footbridge","choice":{"walk":"from_footbridge"}},{"place":"dairy","choice":{"toward":["berta","block"]}},{"place":"dairy","choice":{"halt":{"pocket":"butter"}}},{"place":"dairy","choice":{"walk":"to_larches"}},{"place":"larches","choice":{"cross":"attempt"}},{"place":"larches","choice":"force"},{"place":"larches","choice":{"toward":["berta","block"]}},{"place":"larches","choice":{"walk":"from_larches"}},{"place":"chapel","choice":{"halt":"rest"}}],[{"place":"station","choice":{"halt":"rest"}},{"place":"station","choice":{"walk":"to_footbridge"}},{"place":"footbridge","choice":{"toward":["berta","help"]}}]],"player":"ilse","before":[[{"place":"station","choice":{"halt":{"pack":"crampons"}}},{"place":"station","choice":{"walk":"to_footbridge"}},{"place":"footbridge","choice":{"cross":"creep"}},{"place":"footbridge","choice":{"walk":"from_footbridge"}},{"place":"dairy","choice":{"halt":"rest"}},{"place":"dairy","choice":{"walk":"to_larches"}},{"place":"larches","choice":{"cross":"creep"}},{"place":"larches","choice":{"walk":"from_larches"}},{"place":"chapel","choice":{"halt":{"pocket":"lantern"}}},{"place":"chapel","choice":{"walk":"to_ridge"}},{"place":"ridge","choice":{"cross":"attempt"}},{"place":"ridge","choice":"wait_for_help"}],[{"place":"station","choice":{"halt":{"pack":"blanket"}}},{"place":"station","choice":{"walk":"to_footbridge"}},{"place":"footbridge","choice":{"toward":["berta","help"]}},{"place":"footbridge","choice":{"cross":"rush"}},{"place":"footbridge","choice":{"walk":"from_footbridge"}},{"place":"dairy","choice":{"toward":["berta","block"]}},{"place":"dairy","choice":{"halt":{"pocket":"butter"}}},{"place":"dairy","choice":{"walk":"to_larches"}},{"place":"larches","choice":{"cross":"attempt"}},{"place":"larches","choice":"force"},{"place":"larches","choice":{"toward":["berta","block"]}},{"place":"larches","choice":{"walk":"from_larches"}},{"place":"chapel","choice":{"halt":"rest"}}]]}

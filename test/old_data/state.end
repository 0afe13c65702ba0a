
2860266954 22522 37 2 5093

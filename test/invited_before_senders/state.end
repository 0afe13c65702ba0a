
2830619806 27390 49 2 5771


2306210626 29195 51 2 5093


3425663971 36208 62 2 5771

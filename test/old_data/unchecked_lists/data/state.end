
2476528941 11286 25 2 4122

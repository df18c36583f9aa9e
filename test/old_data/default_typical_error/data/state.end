
1045805855 8897 17 2 4069


1261702650 22031 35 2 5370

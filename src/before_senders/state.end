
1203917102 10303 15 2 5431

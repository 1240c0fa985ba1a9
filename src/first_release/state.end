
3473308079 13791 23 2 4823

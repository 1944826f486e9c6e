
1421441992 6978 14 2 4609


4195746113 6785 13 2 4609

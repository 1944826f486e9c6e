
692937505 10308 24 3 4364

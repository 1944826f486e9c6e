
3073249159 9409 24 2 4292

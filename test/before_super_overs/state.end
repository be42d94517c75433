
3586856540 12822 21 2 4561

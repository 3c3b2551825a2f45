
3652866666 12684 9 3 10373

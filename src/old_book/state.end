
312578324 11730 9 3 9693

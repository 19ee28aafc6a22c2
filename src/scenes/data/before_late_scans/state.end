
4095970929 11694 25 2 5275


360334811 5079 7 2 2246


3408304415 19941 32 2 5602

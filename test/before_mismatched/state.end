
288965406 2002 7 2 1255

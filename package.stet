stet 55 sha384:26ddffcae810c9e652173bd82c143449b901fbec22662ef3d37be99e9c436ea6b13803723d2f2c6d0cbd96cded67af8a

// All that this program may access. If its code needs more, stet check says what to add.
limits src/main.stet
  may listen on ($HOST or 127.0.0.1):($PORT or 8080)
  may connect to $DATABASE_URL
  may connect to $SMTP

  // One file says which rows a statement can reach. Plain SQL can reach any (stet doc POSTGRES).
  only src/access may use server/tables
  only src/turns may use src/access.instruments_for_turn
  nobody may use db.unchecked

  // Lapses have a pool of their own, and everything else shares the one in main.
  only src/main, src/deadlines may use db.Db.implement
  only src/deadlines may use db.Pool.implement

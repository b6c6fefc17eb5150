stet 55 sha384:26ddffcae810c9e652173bd82c143449b901fbec22662ef3d37be99e9c436ea6b13803723d2f2c6d0cbd96cded67af8a

// All that this program may access.
limits src/main.stet
  may listen on ($HOST or 127.0.0.1):($PORT or 8080)
  may connect to $DATABASE_URL

  // One file says which rows a statement can reach.
  only src/access may use server/tables
  nobody may use db.unchecked

  // The library's callers trust a token that has since been ended, so routes take src/access's.
  nobody may use http.SignedIn.admit, http.MaybeStaff.admit, http.Staff.admit, verbs.HasRole.admit

  // These are the writes that can bring a contradiction, and src/main.stet claims that each is checked.
  only src/observations may use src/access.writable_observations
  only src/matches may use src/access.writable_matches, src/access.matches_to_decide
  only src/known_ages may use src/access.writable_known_ages
